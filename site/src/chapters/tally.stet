// A piece's sums, in large figures.
import ../rules/piece { Piece }

pub view Tally(piece: Piece) {
  <dl class="tally">
    <div><dt>"cast on"</dt><dd>"{piece.cast_on}"</dd></div>
    <div class="minus"><dt>"decreased"</dt><dd>"{piece.decreases()}"</dd></div>
    <div class="equals"><dt>"cast off"</dt><dd>"{piece.cast_off}"</dd></div>
    <div class="apart"><dt>"rows"</dt><dd>"{piece.rows}"</dd></div>
  </dl>
}
