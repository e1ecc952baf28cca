// Hold the Snake Still measures the motion that's seen after staring at a turning spiral.
import site
import ./demo_stage { DemoStage }
import ./home { Home }
import ./lab
import ./results { Results }
import ./stage { Stage }

// The released site works from any folder.
const config = site.Config { base: "./" }

view Page() {
  match lab.screen {
    :home => <Home/>
    :measuring(session) => <Stage session={session}/>
    :results(spin) => <Results spin={spin}/>
    :watching(demo) => <DemoStage demo={demo}/>
  }
}
