import ./picture { Picture }

view Page() {
  <main>
    <h1>"Vowels Let the Water In"</h1>
    <Picture/>
  </main>
}
