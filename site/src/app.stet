view Page() {
  <main class="flow narrow">
    <h1>"Hold the Snake Still"</h1>
  </main>
}
