// Hold the Snake Still measures the motion that's seen after staring at a turning spiral.
import ./demo_stage { DemoStage }
import ./home { Home }
import ./lab
import ./results { Results }
import ./stage { Stage }

view Page() {
  match lab.screen {
    :home => <Home/>
    :measuring(session) => <Stage session={session}/>
    :results(spin) => <Results spin={spin}/>
    :watching(demo) => <DemoStage demo={demo}/>
  }
}
