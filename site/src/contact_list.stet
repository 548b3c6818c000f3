// The timeline's marks in words, where none can hide behind another.
import fields
import extra/data_table
import ./game
import ./player
import ./rules/tape { time_text }
import ./rules/timeline { Change, Mark }

pub data Row { number: Int, tick: Int, contact: Text, change: Change, is_departure: Bool }
pub Row is fields.Fields

table symbol(change: Change) -> Str {
  :repeated => "●"
  :added    => "◆"
  :spoiled  => "✕"
}

fn rows(marks: [Mark], departure: Mark?) -> List<Row> {
  List.filled_by(marks.size, number => {
    mark = marks[number]
    Row {
      number,
      tick: mark.contact.tick,
      contact: mark.contact.description(),
      change: mark.change,
      is_departure: departure == mark,
    }
  })
}

pub view ContactList() {
  live columns = [
    data_table.column("tick", "Time", sortable: false, width: 60),
    data_table.column("contact", "Contact", sortable: false, cell_class: "wrap"),
    data_table.column("change", "Change", sortable: false, width: 80),
  ]
  live table = data_table.table(
    rows(game.marks, game.departure),
    row => "{row.number}",
    @columns,
    is_paged: false,
  )

  <section class="contacts">
    <header>
      <h2>"Contacts"</h2>
      for change in Change.all {
        <span class="tally">
          "{symbol(change)} {game.marks.count(mark => mark.change == change)} {change.label}"
        </span>
      }
    </header>
    <data_table.Table
      table={@table}
      label="Contacts"
      empty="Nothing has touched anything yet."
      cards={false}
      class="rows"
    >
      view cell(row, field) {
        match field {
          "tick" => <button class="link" on.click={player.pause_at(row.tick)}>
            {time_text(row.tick)}
          </button>
          "contact" => <span
            class="words-{row.change.name}"
            class.first-departure={row.is_departure}
          >
            {row.contact}
          </span>
          else => <span class="muted">{row.change.label}</span>
        }
      }
    </data_table.Table>
  </section>
}
