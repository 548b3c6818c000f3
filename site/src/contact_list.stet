// The timeline's marks in words, where none can hide behind another.
import fields
import extra/data_table
import ./following
import ./game
import ./hiding
import ./player
import ./rules/contact { Thing }
import ./rules/marks { Change, Mark }
import ./rules/tape { time_text }

pub data Row { number: Int, tick: Int, contact: Text, change: Change, is_departure: Bool }
pub Row is fields.Fields

table symbol(change: Change) -> Str {
  :repeated => "●"
  :added    => "◆"
  :spoiled  => "✕"
}

fn rows_of(marks: [Mark], departure: Mark?) -> List<Row> {
  List.filled_by(marks.size, number => {
    mark = marks[number]
    Row {
      number,
      tick: mark.contact.tick,
      contact: mark.contact.description(),
      change: mark.change,
      is_departure: departure == mark,
    }
  })
}

// With no line chosen, every mark is wanted.
fn is_about(mark: Mark, chosen: Thing?) -> Bool {
  chosen is not some(thing) or mark.contact.involves_any_part_of(thing)
}

pub view ContactList() {
  live columns = [
    data_table.column("tick", "Time", sortable: false, width: 60),
    data_table.column("contact", "Contact", sortable: false, cell_class: "wrap"),
    data_table.column("change", "Change", sortable: false, width: 80),
  ]
  live thing = following.line?.thing
  live shown = hiding.marks.filter(mark => is_about(mark, @thing))
  live table = data_table.table(
    rows_of(@shown, game.departure),
    row => "{row.number}",
    @columns,
    is_paged: false,
  )

  <section class="contacts" tabindex="-1">
    <header>
      <h2>"Contacts"</h2>
      for change in Change.all {
        <span class="tally">
          "{symbol(change)} {hiding.marks.count(mark => mark.change == change)} {change.label}"
        </span>
      }
    </header>
    <div class="filters">
      if hiding.is_on {
        <p class="bounces muted" role="status">
          "{hiding.hidden_count.with_noun("bounce", "bounces")} hidden"
        </p>
      }
      if @thing is not none {
        <p class="showing">
          <span role="status">"Showing {@shown.size} of {hiding.marks.size}"</span>
          <button class="link" on.click={following.show_all()}>"Show all"</button>
        </p>
      }
    </div>
    // The key scrolls the rows to their start whenever they're narrowed in another way.
    <data_table.Table
      key="{hiding.is_on} {@thing?.label() else ""}"
      table={@table}
      label="Contacts"
      empty={
        if game.marks.any(mark => is_about(mark, @thing)) {
          "There are only bounces so far."
        } else if @thing is some(it) {
          "Nothing makes contact with {it.label()} in either loop."
        } else {
          "Nothing has touched anything yet."
        }
      }
      cards={false}
      class="rows"
    >
      view cell(row, field) {
        match field {
          "tick" => <button class="link" on.click={player.pause_at(row.tick)}>
            {time_text(row.tick)}
          </button>
          "contact" => <span
            class="words-{row.change.name}"
            class.first-departure={row.is_departure}
          >
            {row.contact}
          </span>
          else => <span class="muted">{row.change.label}</span>
        }
      }
    </data_table.Table>
  </section>
}
