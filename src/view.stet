// What the screen shows, and what each key does.
import extra/term_ui as ui
import extra/tui { Run, Style, StyledRange }
import ./picker { Picker }
import ./search { Hit }

const muted = Style { dim: true }
const matched = Style { color: :yellow, bold: true }

// This runs again after every key, so it changes the state only in response to one.
pub fn show(edit picker: Picker) {
  ui.column(padding: (1, 0), () => {
    search_line(edit picker)
    ui.separator()
    hit_list(edit picker)
    ui.separator()
    ui.label("↑↓ member  Esc quit", style: muted)
  })

  if ui.is_pressed(:escape) { ui.quit() }
}

fn search_line(edit picker: Picker) {
  ui.row(gap: 2, () => {
    ui.label("Name", style: muted)
    var typed = copy picker.typed
    _ = ui.text_input("name", edit typed, placeholder: "type a current or an old name")
    if typed != picker.typed { picker.search_for(typed) }

    members = picker.index.dimension.members.by_id.size()
    ui.label(
      "{picker.hits.value.size.with_commas()} of {members.with_noun("member", "members")}",
      style: muted,
    )
  })
}

fn hit_list(edit picker: Picker) {
  if picker.hits.value.is_empty() {
    ui.label("No member has had a name like that.")
    return ui.spacer()
  }

  selected = ui.list(
    "hits",
    picker.hits.value.size,
    picker.selected,
    takes_focus: false,
    position => {
      show_hit(picker.index.value.hit(picker.hits.value[position], picker.typed), picker)
    },
  )
  picker.select(selected)
}

fn show_hit(hit: Hit, picker: Picker) {
  ui.row(gap: 2, () => {
    ui.styled_text(name_runs(hit.current.name, picker.typed), wraps: false, width: :fill)
    ui.label(hit.current.member, style: muted, width: :at_most(24))
  })

  other = hit.other else return
  verb = if other.valid.start > picker.index.today { "will be" } else { "was" }
  ui.styled_text(
    [Run { text: "  {verb} ", style: muted }]
      + name_runs(other.name, picker.typed)
      + [Run { text: ", {other.valid}", style: muted }],
    wraps: false,
  )
}

// Returns the name with the letters that matched picked out.
fn name_runs(name: Str, typed: Str) -> List<Run> {
  if name.is_empty() { return [Run { text: "(no name)", style: muted }] }

  offsets = search.query(typed).match_offsets(name)
  tui.styled_runs(name, offsets.map(start => StyledRange { start, end: start + 1, style: matched }))
}
