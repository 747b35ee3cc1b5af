// The panel that lists each choir's entrance.
import fields
import extra/data_table
import ./conductor
import ./pick
import ./ranking { Ranking }
import ./round { Choir, Round, choir_count }
import ./studio
import ./words { delay_words, numeral, shift_words }

pub data ChoirRow { choir: Choir, enters: Text, pitch: Text, clashes: Int }
pub ChoirRow is fields.Fields

fn row_of(round: Round, choir: Choir) -> ChoirRow {
  entrance = round.entrances[choir]
  ChoirRow {
    choir,
    enters: delay_words(entrance.delay),
    pitch: shift_words(entrance.shift),
    clashes: round.clashes(choir),
  }
}

pub view Choirs() {
  <section class="choirs" aria-label="The choirs">
    <div class="part">
      <h2>"The entrances"</h2>
      if studio.is_blank {
        <p class="muted">"Draw a line, and each choir will look for its way in."</p>
      } else {
        <p class="muted">
          "Each is measured from the first. Pick a choir to hear it sing out, and see how it chose."
        </p>
        <ChoirTable/>
      }
    </div>
    if not studio.is_blank { <div class="part"><Ranking/></div> }
  </section>
}

view ChoirTable() {
  live rows = List.filled_by(choir_count, choir => row_of(studio.round, choir))
  live columns = [
    data_table.column("choir", "Choir", sortable: false),
    data_table.column("enters", "Enters", sortable: false),
    data_table.column("pitch", "Pitch", sortable: false),
    data_table.column("clashes", "Clashes", sortable: false, numeric: true),
  ]
  live table = data_table.table(@rows, row => numeral(row.choir), @columns)

  <data_table.Table table={@table} label="Entrances" cards={false}>
    view cell(row, field) {
      if field == "choir" { <Badge choir={row.choir}/> } else { "{@table.cell_text(row, field)}" }
    }
  </data_table.Table>
}

view Badge(choir: Choir) {
  <span class="choir-{choir} {conductor.presence_of(choir).name}">
    <button
      class="numeral"
      aria-label="Choir {numeral(choir)}"
      aria-pressed={pick.picked == choir}
      on.click={pick.toggle(choir)}
    >
      {numeral(choir)}
    </button>
  </span>
}
