import ./disc { Disc }
import ./picture { Picture }

view Page() {
  <main class="flow dark">
    <h1>"Hold the Snake Still"</h1>
    <Disc picture={Picture { pattern: :snake(0.0, 0.0), mark: :eye(0.0) }} label="A snake"/>
  </main>
}
