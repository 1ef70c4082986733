// A row for each rider in starting order, which is filled in when their run ends.
import fields
import extra/data_table
import ../picture/hours { color_of }
import ../rules/report { kilometers_an_hour, result_of }
import ../rules/rider { Rider, queue, temperament }
import ../rules/timetable { clock_face, starting_hour }
import ../state/replay
import ../state/viewing

data Entry {
  position: Int,
  start: Text,
  rider: Text,
  result: Text,
  is_mishap: Bool = false,
  speed: Text = "",
  thrill: Text = "",
}

Entry is fields.Fields

// The order is the record of the day, so the table can't be sorted.
const columns = [
  data_table.column("start", "Start", sortable: false),
  data_table.column("rider", "Rider", sortable: false),
  data_table.column("result", "Result", sortable: false),
  data_table.column("speed", "Top km/h", sortable: false, numeric: true),
  data_table.column("thrill", "Thrill", sortable: false, numeric: true),
]

pub view Logbook() {
  live entries = List.filled_by(queue.size, position => entry_at(position))
  live table = data_table.table(@entries, entry => entry.start, columns)

  <data_table.Table table={@table} label="Riders" cards={false} class="logbook">
    view cell(entry, field) {
      match field {
        "rider" => <NameButton position={entry.position} rider={queue[entry.position]}/>
        "result" => <span
          class="result"
          class.mishap={entry.is_mishap}
          class.muted={entry.result == "Waiting"}
        >
          {entry.result}
        </span>
        else => <span class="cell-{field}">{@table.cell_text(entry, field)}</span>
      }
    }
  </data_table.Table>
}

fn entry_at(position: Size) -> Entry {
  start = clock_face(60 * starting_hour(position))
  blank = Entry { position, start, rider: queue[position].name, result: "Waiting" }
  shown = replay.recording else return blank
  if position >= replay.started { return blank }
  if not replay.ended.has(position) { return Entry { ..blank, result: "On the way…" } }

  run = shown.day.runs[position]
  Entry {
    ..blank,
    result: result_of(run, shown.day.track),
    is_mishap: run.outcome != :finished,
    speed: "{kilometers_an_hour(run.top_speed())}",
    thrill: "{run.thrill}",
  }
}

view NameButton(position: Int, rider: Rider) {
  <button
    class="plain rider"
    aria-label="Pick out {rider.name}"
    aria-pressed={viewing.spotlight == position}
    on.click={viewing.toggle_spotlight(position)}
  >
    <span class="dot" style.background-color={color_of(position)}></span>
    <span>
      <b>{rider.name}</b> if rider.role != :regular { <i>" {rider.role.name}"</i> }
    </span>
    <small>"{rider.weight} kg, {temperament(rider.nerve)}, {rider.habit.label}"</small>
  </button>
}
