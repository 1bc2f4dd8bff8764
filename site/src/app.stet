view Page() {
  <main class="flow narrow"><h1>"Turning the Long Ropes"</h1></main>
}
