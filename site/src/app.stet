import ./poster { Poster }

view Page() {
  <main>
    <h1>"Fingers in the Pit"</h1>
    <Poster stage={:wide}/>
  </main>
}
