// A game in which each replay of the same ten seconds gains one throw, until a pigeon gets fed.
import widgets/dialog
import widgets/tabs
import widgets/tooltips
import ./contact_list { ContactList }
import ./controls { Controls }
import ./game
import ./rules/puzzles { Puzzle, goal }
import ./stage { Stage }
import ./transport { Timeline }

claim before game.erase() { dialog.confirm returned true }

view Page() {
  <main class="game dark">
    <header>
      <h1>"The Looping Courtyard Tape"</h1>
      <tabs.Tabs
        id="courtyards"
        aria-label="Courtyards"
        items={Puzzle.all}
        selected={game.puzzle}
        on.select={game.visit(value)}
      >
        view label(puzzle) { {puzzle.title} }
      </tabs.Tabs>
    </header>
    <tabs.Panel id="courtyards" class="deck">
      <section class="screen">
        <p class="goal">{goal(game.puzzle)}</p>
        <Stage/>
      </section>
      <Controls/>
      <Timeline/>
      <ContactList/>
    </tabs.Panel>
    <dialog.ConfirmDialog/>
    <tooltips.Tooltips/>
  </main>
}
