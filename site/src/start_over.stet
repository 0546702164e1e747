// Says when a typed figure starts over.
//
// Keep a figure in a var of the view that draws its field, and draw that view in one of these ways.
// Its key clears the var, and any text in the field that hasn't reached the var.
//
//     <Form key={start_over.at_switch}/>                     for any weight, price or length
//     <Form key={start_over.at_turn}/>                       if it's about one customer
//     <UntilClosing entry="count"><Dialog/></UntilClosing>   if it goes in one market's books
//
// The last two start over at a switch too. What should outlast the figure, such as a name, goes in
// the view above. The request has to outlast the till's screen, so `Order.as_of` follows `at_turn`.
import runs { on_exit }
import widgets/toasts
import ./books/books
import ./rules/stamp { Stamp }

// Every screen has this key. After a drop, the same numbers may mean another wheel or market.
pub live at_drop = books.drops

pub live at_switch = books.today.switches

// This follows the books and not a button, since another tab or an Undo can end a turn too.
pub live at_turn = Stamp { drops: @at_drop, switches: @at_switch, customer: books.today.customer }

live market = books.today.market

// Starts its children over with each market, and tells her that `entry` lost its figures.
pub view UntilClosing(entry: Str, children: view()) {
  <InOneMarket key={(@at_switch, @market)} entry={entry}>children()</InOneMarket>
}

// It speaks as it goes, since a closing may take the wheel away too, and leave no dialog to say it
// in.
view InOneMarket(entry: Str, children: view()) {
  task say_why {
    typed_at = copy @market
    _guard = on_exit(() => if @market != typed_at { explain(entry) })
    await sleep(forever)
  }

  children()
}

// It stays up, because she was in another tab when it came.
fn explain(entry: Str) {
  cause = if @market.is_reopened { "The closing was undone" } else { "The market was closed" }
  toasts.show(
    "{cause} in another tab, so the {entry} that was open lost its figures.",
    kind: :warning,
    duration: 0s,
  )
}
