// A game in which each replay of the same ten seconds gains one throw, until a pigeon gets fed.
import ./stage { Stage }

view Page() {
  <main class="game dark">
    <header><h1>"The Looping Courtyard Tape"</h1></header>
    <Stage/>
  </main>
}
