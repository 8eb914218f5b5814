const opening = Moment.epoch()

fn line_of(size: Size) -> Line {
  var line = Line()
  for _ in 0..size { _ = line.join(none, opening) }
  line
}

fn numbers(line: Line) -> List<Int> { line.tickets.map(ticket => ticket.number) }

fn out_for(length: Duration) -> Errand { Errand { left_at: opening, back_at: opening + length } }

// No real code may do what these two do. They're for tests that break a rule on purpose.
pub fn move_ticket(edit line: Line, from: Size, to: Size) {
  var tickets = line.tickets
  tickets.insert(to, tickets.remove(from))
  line = Line { ..line, tickets }
}

pub fn forge_ticket(edit line: Line, position: Size, forge: fn(edit Ticket)) {
  forge(edit line.tickets[position])
}

test "someone who is out is passed over, and is next once they're back on time" {
  var line = line_of(3)
  line.step_out(0, out_for(10m))
  expect line.take_next()?.number == 2
  expect line.come_back(0, opening + 10m) == 0
  expect line.take_next()?.number == 1
}

test "nobody is called from an empty line, or one where everyone is out" {
  var line = line_of(each(0, 2))
  for position in 0..line.tickets.size { line.step_out(position, out_for(10m)) }
  expect line.take_next() is none
}

test "a late returner moves back past those who are out too" {
  var line = line_of(5)
  line.step_out(0, out_for(10m))
  line.step_out(1, out_for(1h))
  expect line.come_back(0, opening + 24m) == 2
  expect numbers(line) == [2, 3, 1, 4, 5]
}

test "however late you are, you go no further than the end, and owe newcomers nothing" {
  var line = line_of(3)
  line.step_out(0, out_for(10m))
  expect line.come_back(0, opening + 1_000_000h) == 2
  _ = line.join(none, opening)
  expect numbers(line) == [2, 3, 1, 4]
}

test "a punctual errand doesn't win back the places that a late one lost" {
  var line = line_of(3)
  line.step_out(0, out_for(10m))
  _ = line.come_back(0, opening + 15m)
  line.step_out(1, out_for(20m))
  expect line.come_back(1, opening + 16m) == 0
  expect numbers(line) == [2, 1, 3]
}

// ## A plain model, written from the brief

type Minutes = Int where 0 <= it <= 20
type Position = Int where 0 <= it <= 3

type Step =
  | join
  | step_out(Position, Minutes)
  | come_back(Position)
  | leave(Position)
  | call
  | wait(Minutes)

data Person { number: Int, due_minute: Int? = none }

fn come_back_in_model(edit people: List<Person>, position: Int, minute: Int) {
  var due = people[position].due_minute else return
  people[position].due_minute = none
  for at in position..people.size - 1 {
    due += 5
    if minute < due { return }
    people.swap(at, at + 1)
  }
}

test "the line agrees with a plain model" (steps: List<Step>) {
  var line = line_of(4), people = List.filled_by(4, i => Person { number: i + 1 })
  var arrivals = 4, minute = 0
  for step in steps {
    match step {
      :join => {
        arrivals += 1
        people.push(Person { number: arrivals })
        _ = line.join(none, opening + 1m * minute)
      }
      :step_out(position, length) => if position < people.size {
        people[position].due_minute = minute + length
        line.step_out(position, out_for(1m * (minute + length)))
      }
      :come_back(position) => if position < people.size {
        come_back_in_model(edit people, position, minute)
        _ = line.come_back(position, opening + 1m * minute)
      }
      :leave(position) => if position < people.size {
        expect line.remove(position).number == people.remove(position).number
      }
      :call => {
        next = people.first_where(person => person.due_minute is none)?.number
        people.retain(person => person.number != next)
        expect line.take_next()?.number == next
      }
      :wait(length) => minute += length
    }

    expect numbers(line) == people.map(person => person.number)
  }
}
