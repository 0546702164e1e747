// Asks whether what's on the scale is the last of the wheel, whenever it may be.
import ../rules/portion { OnScale }

// `said_last` is her own tick, or none until she touches the box.
pub view LastOfWheel(on_scale: OnScale, edit said_last: Bool?) {
  live is_asked = on_scale.may_be_last()

  // No tick is kept out of sight, where it could come back without a tap.
  tested claim @said_last != true or @is_asked

  task drop_hidden_tick {
    run while @said_last == true and not @is_asked

    @said_last = none
  }

  if @is_asked {
    <label>
      <input
        type="checkbox"
        checked={on_scale.portion() == :all_of(:uncut)}
        on.change={@said_last = checked}
      />
      "This is the last of the wheel"
    </label>
  }
}
