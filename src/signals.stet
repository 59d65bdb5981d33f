// The signals that a run's rules name, and their latest values.
import ./number { Number }

pub type Value = number(Number) | word(Text)
pub type Kind = number | word

pub fn Value.kind(self) -> Kind {
  match self {
    :number(_) => :number
    :word(_) => :word
  }
}

pub fn Value.text(self) -> Text {
  match self {
    :number(amount) => amount.text()
    :word(word) => word
  }
}

// A signal's position in its Signals.
pub type Id = Size

type Signal { name: Text, kind: Kind, value: Value? = none }

pub type Signals { list: List<Signal> = [], ids: Map<Text, Id> = Map() }
  // A name leads to its own signal, and to no other.
  claim every name, id in @ids { id < @list.size and @list[id].name == name }
  claim every id, signal in @list { @ids.get(signal.name) == id }

pub fn Signals.new() -> Signals { Signals {} }

pub spec fn Signals.id_of(self, name: Text) -> Id? { @ids.get(name) }

pub spec fn Signals.latest(self, id: Id) -> Value? { (try @list.get(id)).value }

// No condition could tell the signal's two values apart. It takes both equalities, since a value
// holds a float. 0 and -0 are only `==`, and `set_all` sees no change there. An untouched value is
// only known to be `identical`, as the proofs don't rule out a NaN.
pub spec fn Signals.agrees_with(self, other: Signals, id: Id) -> Bool {
  identical(@latest(id), other.latest(id)) or other.latest(id) == @latest(id)
}

// Naming a new signal gives it no value, and changes no other's.
pub spec fn Signals.has_values_of(self, other: Signals) -> Bool {
  every id: Id { identical(@latest(id), other.latest(id)) }
}

// A signal is only ever a number or only ever a word. Otherwise `lamp != off` would quietly be true
// on a bench that sends `lamp=0`.
pub data WrongKind { expected: Kind }

// Returns none for a signal that no rule names.
pub fn Signals.find(self, name: Str, kind: Kind) -> Id? fails WrongKind {
  id = try @ids.get(name)
  if @list[id].kind != kind { fail WrongKind { expected: @list[id].kind } }
  id
}

pub fn Signals.find_or_add(edit self, name: Str, kind: Kind) -> Id fails WrongKind {
  if @find(name, kind) is some(id) { return id }
  id = @list.size
  @list.push(Signal { name, kind })
  @ids[name] = id
  id
}

pub fn Signals.set(edit self, id: Id, take value: Value) { @list[id].value = value }

// Returns the signals that changed. A bench may log a value again, and that's no change.
pub fn Signals.set_all(edit self, values: Map<Id, Value>) -> List<Id> {
  claim every id: Id { result.has(id) or @agrees_with(old self, id) }
  claim every id: Id {
    if values.get(id) is some(value) {
      identical(@latest(id), some(value))
    } else {
      identical(@latest(id), (old self).latest(id))
    }
  }

  var changed = List<Id>()
  for id, value in values {
    if @list[id].value != value { changed.push(id) }
    @set(id, value)
  }

  changed
}

pub fn Signals.name(self, id: Id) -> Str { @list[id].name }

pub fn Signals.value(self, id: Id) -> read Value {
  @list[id].value else panic("nothing is judged until every signal has a value")
}

pub fn Signals.first_without_value(self) -> Str? {
  (try @list.first_where(signal => signal.value is none)).name
}
