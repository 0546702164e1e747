// A precut piece on its sheet of paper.
import ../rules/cut
import ../rules/piece { Piece }
import ../rules/wheel { Wheel }
import ./cheese_art { Slice, radius }

pub view Parcel(wheel: Wheel, piece: Piece) {
  degrees = F64(cut.angle_of_piece(piece, wheel)) / 10.0

  // A thin wedge is enlarged, and moved so that its middle is at the center and not its tip.
  thinness = max(0.0, 1.0 - degrees / 240.0)

  <svg
    class="parcel"
    viewBox="-128 -128 256 256"
    role="img"
    aria-label="Piece {piece.number} of {wheel.cheese.name}"
  >
    <g transform="rotate(-7)">
      <rect class="sheet" x="-99" y="-99" width="198" height="198" rx="3"/>
      for stripe in -81..99 by 36 {
        <rect class="check" x={stripe} y="-99" width="18" height="198"/>
        <rect class="check" x="-99" y={stripe} width="198" height="18"/>
      }
    </g>
    <g transform="rotate(35) scale({1.0 + thinness}) translate(0 {radius * 0.55 * thinness}) rotate({-degrees / 2.0})">
      <Slice look={wheel.cheese.look} degrees={degrees}/>
    </g>
    <circle class="sticker" cx="68" cy="58" r="24"/>
    <text x="68" y="58">"{piece.number}"</text>
  </svg>
}
