// A passage that a student is filling in, and the widget that shows it and takes their keys.
import unicode
import extra/term_ui as ui
import extra/tui { Run, Style }
import ./course { Passage }
import ./moving_on { Activity }
import ./spelling

pub type Sheet {
  pub readonly passage: Passage,
  // What has been typed in each gap.
  pub readonly typed: List<Text>,
  pub readonly current: Size = 0,
  // The course's setting when the passage was opened.
  pub readonly moves_on: Bool,
  // The bytes at the start of the current gap that can't move on. They were there when the student
  // came to it, or last pasted into it.
  settled: Size = 0,
}
  claim @typed.size == @passage.gaps.size and @current < @typed.size
  // A key changes only the gap that the student is in, and empty later ones if typing moves on.
  claim every method {
    @passage == old @passage and @moves_on == old @moves_on and every at, ending in @typed {
      at == old @current
        or ending == (old @typed)[at]
        or (@moves_on and at > old @current and (old @typed)[at].is_empty())
    }
  }

pub fn Sheet.new(passage: Passage, moves_on: Bool) -> Sheet {
  Sheet { passage, typed: List.filled(passage.gaps.size, Text()), moves_on }
}

pub fn Sheet.blank_count(self) -> Size { @typed.count(ending => ending.is_empty()) }

// A gap takes any number of letters, since an alternative may be longer than the text's own word.
fn Sheet.type_char(edit self, c: Char) {
  if not is_ignored(c) { @typed[@current].push_char(c) }
}

fn is_ignored(c: Char) -> Bool {
  c.is_space() or unicode.category(c) is :control or spelling.ignores(c)
}

// All that's in the gaps from `first` to `last`, in order.
spec fn letters(typed: [Text], first: Int, last: Int) -> [u8] {
  if 0 <= first <= last < typed.size {
    letters(typed[..last], first, last - 1) + typed[last].bytes
  } else {
    []
  }
}

fn Sheet.type_on(edit self, c: Char) {
  // The letter is added once, after those before it, which are all kept in their order.
  claim letters(@typed, old @current, @current)
    == (old @typed)[old @current].bytes + if is_ignored(c) { [] } else { "{c}".bytes }

  // Typing never goes round, and changes nothing beyond the highlight.
  claim @current == old @current or (@moves_on and @current > old @current)
  claim every at in @current + 1..@typed.size { @typed[at] == (old @typed)[at] }

  @type_char(c)
  @move_on(:typing)
}

// Letters may be waiting in the current gap, for the rest of a longer answer that now won't come.
pub fn Sheet.finish_gap(edit self, activity: Activity) {
  claim letters(@typed, old @current, @current) == (old @typed)[old @current].bytes
  claim every at in @current + 1..@typed.size { @typed[at] == (old @typed)[at] }

  @move_on(activity)
}

fn Sheet.move_on(edit self, activity: Activity) {
  // Nothing moves on from a right answer until it's handed in, and even then the gap stays right.
  claim if (old @passage).gaps[old @current].accepts((old @typed)[old @current]) {
    if activity is :handing_in {
      @passage.gaps[old @current].accepts(@typed[old @current])
    } else {
      @current == old @current and @typed == old @typed
    }
  }

  while @moves_on and @current + 1 < @typed.size and @typed[@current + 1].is_empty() {
    invariant letters(@typed, old @current, @current) == (old @typed)[old @current].bytes

    later = @typed[@current + 2..]
    end = @current + 2 + (later.find_where(ending => not ending.is_empty()) else later.size)
    at = moving_on.find_overflow(@passage.gaps[@current..end], @typed[@current], @settled, activity)
      else break
    @typed[@current + 1] = @typed[@current][at..]
    @typed[@current].truncate(at)
    @current += 1
    @settled = 0
  }
}

// A student may have to paste a letter that their keyboard lacks.
fn Sheet.paste(edit self, text: Str) {
  for c in text.chars { @type_char(c) }
  @settled = @typed[@current].size
}

fn Sheet.erase_letter(edit self) {
  ending = @typed[@current]
  if not ending.is_empty() { @erase_from(unicode.grapheme_start(ending, ending.size - 1)) }
}

fn Sheet.erase_from(edit self, at: Size) {
  @typed[@current].truncate(at)
  @settled = min(@settled, at)
}

fn Sheet.move_to(edit self, gap: Size) {
  require gap < @typed.size

  @current = gap
  @settled = @typed[gap].size
}

// The first gap comes after the last.
fn Sheet.move_by(edit self, step: Int) { @move_to((@current + step).floor_mod(@typed.size)) }

// Returns whether the event was one of the sheet's.
fn Sheet.handle(edit self, event: tui.Event) -> Bool {
  // Backspace leaves only an empty gap, and then erases nothing.
  claim if event is :key(:backspace, _) {
    if @moves_on and (old @typed)[old @current].is_empty() {
      @current == max(old @current - 1, 0) and @typed == old @typed
    } else {
      @current == old @current
    }
  }

  if event is :key(:tab | :enter | :char(' ') | :left | :right | :up | :down | :home | :end, _) {
    @finish_gap(:leaving)
  }

  match event {
    :key(:tab | :right | :down | :char(' '), :plain) => @move_by(1)
    :key(:tab, :shift) | :key(:left | :up, :plain) => @move_by(-1)
    // At the last gap, Enter is left for the screen, which offers to hand in.
    :key(:enter, :plain) if @current + 1 < @typed.size => @move_by(1)
    :key(:home, :plain) => @move_to(0)
    :key(:end, :plain) => @move_to(@typed.size - 1)
    :key(:backspace, _) if @moves_on and @current > 0 and @typed[@current].is_empty() =>
      @move_by(-1)
    :key(:backspace, _) => @erase_letter()
    :key(:delete, :plain) | :key(:char('u'), :ctrl) => @erase_from(0)
    :key(:char(c), :plain) => @type_on(c)
    :paste(text) => @paste(text)
    else => return false
  }

  true
}

const gap_style = Style { color: :cyan, bold: true }
const current_style = Style { color: :cyan, bold: true, reverse: true }

fn Sheet.runs(self) -> List<Run> {
  var runs = List<Run>(), plain = "", next_gap = 0
  for position, word in @passage.text.words {
    plain.add(word.before)
    if @passage.gaps.get(next_gap) is some(gap) and gap.position == position {
      ending = @typed[next_gap]
      blanks = "_".repeat(max(gap.missing_letters(ending), 0))
      runs.push(Run { text: replace(edit plain, "") + gap.stem })
      runs.push(Run {
        text: ending + blanks,
        style: if next_gap == @current { current_style } else { gap_style },
      })

      next_gap += 1
    } else {
      plain.add(word.text)
    }
  }

  runs + [Run { text: plain + @passage.text.tail }]
}

// Longer lines are hard to read.
const widest_line = 76

pub fn show(edit sheet: Sheet) {
  ui.with_size((columns, height) => {
    // One column is left for the scrollbar.
    rows = tui.wrap(sheet.runs(), (columns - 1).clamp(1, widest_line))
    ui.scroll_list("passage", rows.size, takes_focus: false, at => {
      ui.canvas(height: :fixed(1), (edit frame) => frame.put_row(0, 0, rows[at]))
    })

    // Page Up and Page Down can scroll away from the gap, until it's next used.
    if ui.has_changed("gap", "{sheet.current} {sheet.typed[sheet.current]} {columns} {height}") {
      row = rows.find_last_where(runs => runs.any(run => run.style == current_style))
        else panic("the current gap has a blank or a letter")
      ui.scroll_to("passage", max(row - height / 2, 0))
    }
  })

  ui.on_event(event => sheet.handle(event))
}
