// An essay on how a drawing becomes whole stitches and rows. Each chapter has a file of its own.
import site
import ./chapters/limits { Limits }
import ./chapters/opening { Opening }
import ./chapters/program { Program }
import ./chapters/repairs { Repairs }
import ./chapters/spread { Spread }
import ./chapters/yarn { Yarn }

const config = site.Config { base: "./" }

view Page() {
  <main>
    <Opening/>
    <Spread/>
    <Limits/>
    <Yarn/>
    <Repairs/>
    <Program/>
  </main>
}
