view Page() {
  <main><h1>"Bismuth Staircases"</h1></main>
}
