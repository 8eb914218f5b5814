// Keeps a stand's messages to the walk-in whom they're for. Stet's notices and toasts belong to the
// page, and so would outlast them. On any other device nobody ever goes, and nothing is cleared.
import calls { CallError }
import notices { Notice, Notices }
import widgets/toasts

const too_late = "too_late"
const out_of_date = "This page couldn't be brought up to date. It will keep trying."

var has_been_stand = false

// Stands for whoever is here now.
pub var current = 0

// Whoever made each write that's still unanswered, and the last one that was saved.
var writers: List<Int> = []
var last_saver: Int? = none

// Stet doesn't say which write a notice such as "Waiting for the server." is about. This is true
// while that may be an earlier walk-in's.
var is_after_another = false

// What Stet has said of the present delay, and has been dismissed.
var set_aside: List<Notice> = []

pub fn see_off() {
  @current += 1
  @is_after_another = not @writers.is_empty()
  clear_messages()
}

// Leaves only what's said of the page itself, such as that it has no connection.
pub fn clear_messages() {
  for notice in notices.all {
    if not is_about_connection(notice) and not notice.is_page_out_of_date { dismiss(notice) }
  }
}

// Makes a call for whoever is here. Once its view has gone, Stet shows a failure even if it's
// caught. So one that comes too late is replaced by a blank one, for `drop_strays` to find.
pub fn ask<T>(call: fn() -> T fails CallError) -> T {
  asker = @current
  await call() catch error {
    fail if asker == @current { error } else { calls.invalid("").with_code(too_late) }
  }
}

// The same, for a mutation.
pub fn save<T>(write: fn() -> T fails CallError) -> T {
  writer = @current
  if @writers.is_empty() { (@is_after_another, @set_aside) = (false, []) }
  @writers.push(writer)
  on_exit(() => {
    _ = @writers.remove(@writers.find(writer) else panic("it was just added"))
  })

  answer = await ask(() => await write())
  @last_saver = writer
  answer
}

// `reader` is what `current` was when they pressed.
pub action show_success(text: Text, reader: Int) {
  overlap if running

  if not @has_been_stand {
    toasts.show(text, kind: :success)
  } else if reader == @current {
    // Only a toast that has a button can be taken back. style.css hides a blank one.
    _ = await race(
      () => {
        _ = await toasts.show_with_button(text, "", kind: :success, duration: 5s)
      },
      () => { await until reader != @current },
    )
  }
}

fn is_about_connection(notice: Notice) -> Bool {
  notice.kind is :out_of_date | :saved_but_out_of_date
}

// "This page will keep checking." has no code, unlike the failure that may follow it.
fn is_about_delay(notice: Notice) -> Bool {
  notice.kind is :waiting or (notice.kind is :uncertain and notice.code is none)
}

fn dismiss(notice: Notice) {
  if is_about_delay(notice) and not @set_aside.any(it => it.id == notice.id) {
    @set_aside.push(notice)
  }

  notice.choose(:dismiss)
}

// These may come while the next person is here, or after the stand has gone, as on Back or when an
// admin undoes it.
task drop_strays {
  run while @has_been_stand
  restart on notices.all

  for notice in notices.all {
    // Stet quotes typing that it thinks was lost, which here would be the last person's.
    is_quote = notice.kind is :text_removed | :unsaved_work
    is_about_write = is_about_delay(notice) or notice.kind is :saved
    if is_quote or notice.code == too_late or (is_about_write and @is_after_another) {
      dismiss(notice)
    }
  }
}

// An earlier walk-in's write holds up every later call. What was set aside is then just as true of
// a write that's behind it. And Stet sends no query, by which to find that it has no connection.
pub view StandMessages() {
  live is_cut_off = not @writers.is_empty()
    and @set_aside.any(notice => notice.kind is :uncertain)
    and not notices.all.any(is_about_connection)

  // A turn also ends when the stand does, as with its session.
  task note_stand {
    @has_been_stand = true
    on_exit(() => see_off())
    await sleep(forever)
  }

  if @writers.has(@current) {
    for notice in @set_aside key notice.id { <Warning text={notice.text}/> }
  } else if @is_cut_off {
    <Warning text={out_of_date}/>
  }

  // This begins "That was saved, but". If it were dismissed, nothing would say the rest.
  if @last_saver != @current and notices.all.any(notice => notice.kind is :saved_but_out_of_date) {
    <Notices status class="alert warning joining">
      view show(notice) {
        if is_about_connection(notice) { "{out_of_date}" } else { "{notice.text}" }
      }
    </Notices>
  }
}

view Warning(text: Str) { <p class="alert warning joining" role="status">{text}</p> }
