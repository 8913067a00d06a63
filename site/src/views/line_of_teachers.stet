// The open line of the bird that's being followed: its teachers, from the nearest back.
import icons { Icon }
import shading { Rgb }
import extra/data_table { Query, column }
import ../controls
import ../draw/spotlight
import ../session
import ../tracing { Row, Trace }

fn ending_of(traced: Trace) -> Text {
  last = traced.rows.last() else return "It’s a founder, which found its first route untaught."
  match traced.more {
    0 => "{last.teacher} was a founder, which found its first route untaught."
    1 => "There was 1 more, which is no longer kept."
    else => "There were {traced.more.with_commas()} more, which are no longer kept."
  }
}

fn is_kept(season: Int) -> Bool { season >= session.first_kept_season }

pub view LineOfTeachers(name: Str, traced: Trace, chosen_row: Int?) {
  <div class="line" id="line" tabindex="-1" role="group" aria-label="{name}’s line">
    <header>
      <h4>"{name}’s line"</h4>
      <button
        class="ghost icon small"
        aria-label="Close the line"
        on.click={controls.act(:return_to_present)}
      >
        <Icon name={icons.x}/>
      </button>
    </header>
    for title in traced.last_to_know {
      <p class="witness">"The last of this line to know {title} is {name} itself."</p>
    }
    for title in traced.unknown { <p class="witness">"None of the rows kept knew {title}."</p> }
    if not traced.rows.is_empty() {
      <p>
        "Choose a teacher to look back at its lesson. Older ones are drawn wider and bluer. “Shared” counts this bird’s landmarks on each."
      </p>
      <Lessons rows={traced.rows} chosen_row={chosen_row}/>
    }
    <p class="ending">{ending_of(traced)}</p>
  </div>
}

// The order is the line itself, so no column sorts.
view Lessons(rows: List<Row>, chosen_row: Int?) {
  live columns = [
    column("teacher", "Teacher", sortable: false, cell_class: "wrap"),
    column("season", "Season", sortable: false),
    column("energy", "Cost", sortable: false),
    column("shared", "Shared", sortable: false),
  ]

  live table = data_table.table(rows, row => row.teacher, @columns, Query { page_size: 20 })

  <data_table.Table table={@table} label="Teachers" cards={false}>
    view cell(row, field) {
      if field == "teacher" {
        index = rows.find(row) else return
        <Teacher
          row={row}
          index={index}
          is_chosen={index == chosen_row}
          color={spotlight.color_of_row(index, rows.size)}
        />
      } else {
        "{@table.cell_text(row, field)}"
      }
    }
  </data_table.Table>
}

view Teacher(row: Row, index: Int, is_chosen: Bool, color: Rgb) {
  // The row may be at the notebook's edge, with what's said about it out of sight.
  fn choose() {
    controls.act(:choose_row(index, if is_kept(row.season) { row.season } else { none }))
    Window.scroll_into_view("row-note-{index}")
  }

  <button class="plain row-link" aria-current={is_chosen} on.click={choose()}>
    <span
      class="swatch"
      style.background-color="color(srgb-linear {color.r} {color.g} {color.b})"
    ></span>
    {row.teacher}
  </button>
  for title in row.last_to_know {
    <small class="witness">"The last of this line to know {title}"</small>
  }
  <small id="row-note-{index}" role="status">
    if is_chosen and not is_kept(row.season) {
      "Season {row.season} is no longer kept, so this is today’s land."
    }
  </small>
}

test "a line ends with its founder, or says how many more there were" {
  rows: List<Row> = [Row { teacher: "Clover 1592", season: 4, energy: 900, shared: 16 }]
  expect ending_of(Trace { rows: [], more: 0 })
    == "It’s a founder, which found its first route untaught."
  expect ending_of(Trace { rows, more: 0 })
    == "Clover 1592 was a founder, which found its first route untaught."
  expect ending_of(Trace { rows, more: 1 }) == "There was 1 more, which is no longer kept."
  expect ending_of(Trace { rows, more: 6 }) == "There were 6 more, which are no longer kept."
}
