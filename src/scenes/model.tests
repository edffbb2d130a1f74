// Runs generated stories against a model of the spec's rules, which calls none of the program's
// code.
import io
import server/scenarios { main_host, move_clock, read_file, remove_file, run_command, write_file }
import ../main {
  approve_file, back_up, booklet_from_copies, booklet_of, copies_of, is_reminded_of, once,
  reopen_entries, report, restore, rules, with_competition,
}
import ../samples { verse }

// A story has three poets with two poems each, and only alun's conflicts change.
type Poet = gwen | tegid | mair

type Judge = menna | alun

data Poem { poet: Poet, is_second: Bool }

type Step =
  | send(Poem)  // enters it, or revises it in the same file
  | send_renamed(Poem)
  | send_signed(Poem)
  | withdraw(Poem)
  | toggle_conflict(Poet)
  | toggle_blocked(Judge)   // puts a plain file in place of the judge's folder, or removes it
  | ask_for_booklet(Judge)  // has the next round run by `booklet`

type Story = List<(Step, Step)> where it.size <= 10

type Model {
  files: Map<Poem, Text> = Map(),
  fit_texts: Map<Poem, Text> = Map(),  // the latest unsigned text that the program could have read
  is_closed: Bool = false,             // While it is, only an approval adds to those.
  conflicts: Set<Poet> = Set(),
  sent: Int = 0,
  names: Map<Poem, Text> = Map(),
  blocked: Set<Judge> = Set(),
  numbered: Set<Poem> = Set(),
  seen: Set<(Judge, Poem)> = Set(),  // what each judge has ever had
  asked_for: Judge? = none,
  booklets: Map<Judge, Edition> = Map(),
  lost_booklets: Set<Judge> = Set(),
}

data Edition { text: Text, poems: List<Poem> }

fn Poem.body(self) -> Text {
  base = 100 * Int(@poet) + (if @is_second { 50 } else { 0 })
  List.filled_by(5, line => verse(base + line)).join("")
}

fn Model.write(edit self, poem: Poem, ending: Str) {
  @sent += 1
  path = @files.get_or_insert(poem, "c/entries/{poem.poet.name}/{@sent}.txt")
  write_file(path, "{poem.body()}drafft {@sent}\n{ending}")
}

fn Model.remove(edit self, poem: Poem) {
  if @files.swap_remove(poem) is some(path) { remove_file(path) }
  _ = @fit_texts.swap_remove(poem)
}

fn Model.apply(edit self, step: Step) {
  match step {
    :send(poem) => @write(poem, "")
    :send_renamed(poem) => {
      @remove(poem)
      @write(poem, "")
    }
    :send_signed(poem) => @write(poem, poem.poet.name)
    :withdraw(poem) => @remove(poem)
    :toggle_conflict(poet) => if not @conflicts.swap_remove(poet) { @conflicts.add(poet) }
    :ask_for_booklet(judge) => @asked_for = judge
    :toggle_blocked(judge) => {
      _ = @booklets.swap_remove(judge)
      main_host().run_function(() => io.remove_tree("c/judges/{judge.name}"))
      if not @blocked.swap_remove(judge) {
        @blocked.add(judge)
        write_file("c/judges/{judge.name}", "a plain file")
      }
    }
  }
}

fn Model.run_and_check(edit self, is_closing_day: Bool) {
  conflicts = @conflicts.map(poet => "\"{poet.name}\"").join(", ")
  write_file("c/competition.json", rules.replace(`"gwen"`, conflicts))
  asked_for = @asked_for.take()
  result = run_command(asked_for.map(judge => "booklet c {judge.name}") else "once c")
  has_nothing_to_print = asked_for is some(reader) and copies_of(reader.name).is_empty()
  expect result.exit_code == (if @blocked.is_empty() and not has_nothing_to_print { 0 } else { 1 })
  for poem, path in @files {
    text = read_file(path) else panic("the program never removes a poet's file")
    if text.ends_with("\n") and not @is_closed { @fit_texts[poem] = text }
    expect report().contains("{path.trim_prefix("c/entries/")}: held as")
      == (@fit_texts.get(poem) != text)
  }

  unnumbered = @fit_texts.keys().filter(poem => not @numbered.has(poem))
  if is_closing_day or unnumbered.size >= 2 { @numbered.extend(unnumbered) }

  for judge in Judge.all {
    if @blocked.has(judge) { continue }
    allowed = @fit_texts.keys().filter(poem => judge is :menna or not @conflicts.has(poem.poet))
    due = allowed.filter(poem => @numbered.has(poem) and not @seen.has((judge, poem)))
    copies = copies_of(judge.name)
    was_seen = @seen.size
    for name, text in copies {
      poem = allowed.first_where(each => @fit_texts[each] == text) else panic("{judge} has {text}")
      expect @names.get_or_insert(poem, name) == name
      @seen.add((judge, poem))
    }

    expect is_closing_day or @seen.size - was_seen != 1
    expect @seen.size - was_seen == (if is_closing_day or due.size >= 2 { due.size } else { 0 })
    expect copies.size == allowed.count(poem => is_closing_day or @seen.has((judge, poem)))

    had = allowed.filter(poem => @seen.has((judge, poem)))
    if asked_for == judge and not had.is_empty() {
      @booklets[judge] = Edition { text: booklet_from_copies(judge.name), poems: had }
      _ = @lost_booklets.swap_remove(judge)
    } else if @booklets.get(judge)?.poems.all(poem => had.has(poem)) == false {
      _ = @booklets.swap_remove(judge)
      @lost_booklets.add(judge)
    }

    expect booklet_of(judge.name) == @booklets.get(judge)?.text
    expect is_reminded_of(judge.name) == (@lost_booklets.has(judge) and not had.is_empty())
  }

  expect Set.of(@names.values()).size == @names.size
}

fn Model.follow(edit self, story: Story) {
  for (first, second) in story {
    @apply(first)
    @apply(second)
    @run_and_check(is_closing_day: false)
  }
}

test "any story keeps the rules, and closing day releases the rest" (story: Story) with scenarios {
  with_competition(() => {
    for file in ["tegid/mor.txt", "mair/mynydd.txt"] { remove_file("c/entries/{file}") }
    var model = Model {}
    model.follow(story)
    for judge in model.blocked.keys() { model.apply(:toggle_blocked(judge)) }
    move_clock(9 * 24h)
    model.run_and_check(is_closing_day: true)
  })
}

fn Model.approve(edit self, poem: Poem) {
  path = @files.get(poem) else return
  text = read_file(path) else panic("the program never removes a poet's file")
  if @fit_texts.get(poem) == text { return }
  approve_file(path.trim_prefix("c/entries/"))
  @fit_texts[poem] = text
}

// Each step is followed by a round, and then perhaps by an approval.
type LateStory = List<(Step, Poem?)> where it.size <= 8

test "after any story, a close holds the rest back until reopening" (early: Story, late: LateStory)
    with scenarios {
  with_competition(() => {
    for file in ["tegid/mor.txt", "mair/mynydd.txt"] { remove_file("c/entries/{file}") }
    var model = Model {}
    model.follow(early)
    expect run_command("close c").stdout.ends_with("entries are closed\n")
    model.is_closed = true
    for (step, approved) in late {
      model.apply(step)
      model.run_and_check(is_closing_day: false)
      model.approve(approved else continue)
      model.run_and_check(is_closing_day: false)
    }

    reopen_entries()
    model.is_closed = false
    model.run_and_check(is_closing_day: false)
  })
}

test "whichever backup is restored, no poem is renumbered" (early: Story, late: Story)
    with scenarios {
  with_competition(() => {
    for file in ["tegid/mor.txt", "mair/mynydd.txt"] { remove_file("c/entries/{file}") }
    var model = Model {}
    model.run_and_check(is_closing_day: false)
    model.follow(early)
    backup = back_up()
    known = copy model.numbered
    model.follow(late)

    restore(backup)
    before = Judge.all.map(judge => copies_of(judge.name))
    var unknown = List<Text>(), telling = List<Text>()
    for judge in Judge.all {
      for poem, name in model.names {
        if known.has(poem) { continue }
        text = copies_of(judge.name).get(name) else continue
        unknown.push(name)
        if read_file(model.files[poem]) == text { telling.push("judges/{judge.name}/{name}") }
      }
    }

    message = run_command("once c").stderr
    after = Judge.all.map(judge => copies_of(judge.name))
    expect telling.all(path => message.contains(path))
    if message.contains("out of date") { expect not unknown.is_empty() and after == before }
    for poem, name in model.names {
      if before.any(had => had.has(name)) {
        expect after.all(
          has => has.all((now, text) => now == name or text != model.fit_texts[poem])
        )
      }
    }
  })
}
