// The state of the interface, and what the astronomer can do to it. This knows nothing of the
// screen or of which key does what.
import unicode
import ./fields { Direction, Field, Refused }
import ./form { Form }
import ./instrument { Filter }
import ./request { Request }

// The fields in rows, as the cursor moves over them.
pub const layout: List<List<Field>> = upper_rows + Filter.all.map(filter => filter_row(filter))

const upper_rows: List<List<Field>> = [
  [:name, :seeing_from, :seeing_to],
  [:awarded, :airmass_from, :airmass_to],
  [:pattern, :moon],
  [:readout, :cloud],
]

fn filter_row(filter: Filter) -> List<Field> {
  [:wanted(filter), :target(filter), :neighbor(filter), :goal(filter)]
}

pub type Move = up | down | left | right | next | previous

pub type Page = form | request | tables

// A step whose key may turn out to be a number's sign, with what it takes to undo it.
type SignStep { sign: Text, entered: Form, last_changed: Filter }

pub type App {
  pub page: Page = :form,
  pub readonly entered: Form,
  // This is kept, since the screen is drawn several times for each key and a fit takes a while.
  pub readonly request: Request,
  pub readonly field: Field = :target(:r),
  // The filter in whose row a value was last changed.
  last_changed: Filter = :r,
  // What's being typed. It isn't part of the form until it's accepted.
  pub readonly draft: Text? = none,
  // Whether the last thing that was tried on this field was refused.
  pub readonly is_refused: Bool = false,
  // This lasts only until the next key.
  sign_step: SignStep? = none,
}
  // The request follows every edit.
  claim @request.entered == @entered

pub fn App.new(entered: Form = Form {}) -> App { App { entered, request: Request(entered) } }

fn App.set_entered(edit self, take form: Form) {
  if form == @entered { return }
  @request = Request(form)
  @entered = form
}

// The filter whose noise is shown.
pub fn App.watched_filter(self) -> Filter? {
  // Away from the filters' rows, it's one that's wanted, if any is.
  claim if @field.filter() is none {
    match result {
      some(filter) => @entered.band(filter).is_wanted
      none => every filter in Filter.all { not @entered.band(filter).is_wanted }
    }
  }

  if @field.filter() is some(filter) { return filter }
  if @entered.band(@last_changed).is_wanted { return @last_changed }
  Filter.all.first_where(filter => @entered.band(filter).is_wanted)
}

// The first thing that's typed replaces the field's value. If a sign has just stepped that value,
// the step is undone and the text follows the sign.
pub fn App.type_text(edit self, text: Str) {
  if @field.kind() is :choice { return }
  if @sign_step.take() is some(step) {
    @set_entered(step.entered)
    @last_changed = step.last_changed
    @draft = step.sign
  }

  var typed: Text = @draft else ""
  for char in text.chars {
    typed.push_char(if char.is_unsafe_to_print() { ' ' } else { char })
  }

  @draft = typed
  @is_refused = false
}

pub fn App.erase_last(edit self) {
  if @field.kind() is :choice { return }
  typed = @draft else @field.value(@entered)
  @draft = unicode.first_graphemes(typed, max(unicode.grapheme_count(typed) - 1, 0))
  @is_refused = false
}

// Accepts what's typed. If nothing is, this opens the value for editing, or steps a choice.
pub fn App.enter(edit self) {
  if @draft is not none {
    _ = @accept()
  } else if @field.kind() is :choice {
    @nudge(:up)
  } else {
    @type_text(@field.value(@entered))
  }
}

// What was typed never reached the form, so there's nothing to undo.
pub fn App.cancel(edit self) { @end_typing() }

// Forgets the draft, along with any refusal and any sign that could have begun it.
fn App.end_typing(edit self) {
  @keep_step()
  @draft = none
  @is_refused = false
}

// Empties what's being typed, or else the field. Only the name and a neighbor may be blank.
pub fn App.clear(edit self) {
  if @draft is not none {
    @draft = ""
    @is_refused = false
  } else {
    @change((field, edit entered) => field.enter(edit entered, ""))
  }
}

pub fn App.nudge(edit self, direction: Direction) {
  @change((field, edit entered) => field.nudge(edit entered, direction))
}

// Steps the field for a key that could also begin a number.
pub fn App.nudge_by_sign(edit self, direction: Direction) {
  if @field.kind() is :number {
    sign = if direction is :up { "+" } else { "-" }
    @sign_step = SignStep { sign, entered: @entered, last_changed: @last_changed }
  }

  @nudge(direction)
}

// The sign began no number, so its step stands.
pub fn App.keep_step(edit self) { @sign_step = none }

pub fn App.toggle_fitting(edit self) {
  @set_entered(Form { ..@entered, is_fitting: not @entered.is_fitting })
}

// Holds the goal in the cursor's row, or lets it go. In the upper fields there's none.
pub fn App.toggle_hold(edit self) {
  filter = @field.filter() else return
  @change((_, edit entered) => {
    entered.bands[Int(filter)].is_held = not entered.band(filter).is_held
  })
}

// The cursor stays on a draft that's refused, so that it's never dropped unnoticed.
pub fn App.move(edit self, move: Move) {
  if not @accept() { return }
  @field = beside(@field, move)
}

// Returns false if there's a draft that the field can't hold.
fn App.accept(edit self) -> Bool {
  if copy @draft is some(typed) {
    @change((field, edit entered) => field.enter(edit entered, typed))
    if @is_refused { return false }
  }

  @end_typing()
  true
}

// Tries an edit of the cursor's field, and notes whether it was refused or changed a filter.
fn App.change(edit self, attempt: fn(Field, edit Form) fails Refused) {
  var changed = @entered
  attempt(@field, edit changed) catch _ {
    @is_refused = true
    return
  }

  if changed != @entered and @field.filter() is some(filter) { @last_changed = filter }
  @set_entered(changed)
  @is_refused = false
}

// The arrows stop at the edges. Next and previous go around the whole form.
fn beside(field: Field, move: Move) -> Field {
  row = layout.find_where(each => each.has(field)) else panic("every field is in a row")
  column = layout[row].find(field) else panic("the field is in that row")
  match move {
    :up => nearest(row - 1, column)
    :down => nearest(row + 1, column)
    :left => nearest(row, column - 1)
    :right => nearest(row, column + 1)
    :next => in_reading_order(field, 1)
    :previous => in_reading_order(field, -1)
  }
}

fn nearest(row: Int, column: Int) -> Field {
  cells = layout[row.clamp(0, layout.size - 1)]
  cells[column.clamp(0, cells.size - 1)]
}

fn in_reading_order(field: Field, step: Int) -> Field {
  order = layout.flat_map(cells => cells)
  at = order.find(field) else panic("every field is in a row")
  order[(at + step).floor_mod(order.size)]
}
