// A game in which each replay of the same ten seconds gains one throw, until a pigeon gets fed.
import icons { Icon }
import widgets/dialog
import widgets/tabs
import widgets/toasts
import widgets/tooltips
import ./change_list { ChangeList }
import ./contact_list { ContactList }
import ./controls { Controls }
import ./damage_notice { DamageNotice }
import ./double_click
import ./failure_notice { FailureNotice }
import ./game
import ./goal_bar { GoalBar }
import ./help { Help }
import ./keys
import ./rules/progress { Progress }
import ./rules/puzzles { Puzzle }
import ./sound { SoundSwitch }
import ./stage { Stage }
import ./timeline { Timeline }

claim before game.erase(_) { dialog.confirm returned true }

// Nor can a handler get around that by erasing a tape itself, or by saving over it.
claim before Progress.erase(_, _) { dialog.confirm returned true }
claim never uses Storage.set except [game.visit, game.add_draft, game.take_back, game.erase]

view Page() {
  <main class="game dark" on.keydown={keys.press(event)} on.mount={double_click.watch_buttons()}>
    <div class="masthead">
      <header>
        <h1>"The Looping Courtyard Tape"</h1>
        <tabs.Tabs
          id="courtyards"
          aria-label="Courtyards"
          items={Puzzle.all}
          selected={game.puzzle}
          on.select={game.visit(value)}
        >
          view label(puzzle) { <PuzzleName puzzle={puzzle}/> }
        </tabs.Tabs>
        <div class="row"><SoundSwitch/><Help/></div>
      </header>
      <DamageNotice/>
    </div>
    <tabs.Panel id="courtyards" class="deck">
      <section class="screen">
        <GoalBar/>
        <Stage/>
      </section>
      <Controls/>
      <Timeline/>
      <div class="lists">
        <ChangeList/>
        <ContactList/>
      </div>
    </tabs.Panel>
    <FailureNotice/>
    <dialog.ConfirmDialog/>
    <toasts.ToastList/>
    <tooltips.Tooltips/>
  </main>
}

view PuzzleName(puzzle: Puzzle) {
  {puzzle.title}

  best = game.progress.best(puzzle) else return

  if best <= puzzle.par() {
    <span class="award star" role="img" aria-label="solved in par"><Icon name={icons.star}/></span>
  } else {
    <span class="award" role="img" aria-label="solved"><Icon name={icons.check}/></span>
  }
}
