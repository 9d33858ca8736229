// Whether the seam fits, in words that a screen reader announces.
import ../rules/fitting { Fitting }
import ../words

pub view SeamVerdict(fitting: Fitting) {
  <p class="verdict" class.good={fitting.fits()} class.bad={not fitting.fits()} role="status">
    {words.verdict(fitting)}
  </p>
}
