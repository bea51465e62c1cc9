// What each command line permits, for the claims on `run`. A new command has to be added here. None
// of this is run.
part of main

// `was` has the texts that were read from the notebook, and `now` those that are to be saved.
spec fn may_save(command: Command, was: [Transcript], now: [Transcript]) -> Bool {
  match command {
    :add(name, _, add) => now.size == was.size + 1
      and now[..was.size] == was
      and now[was.size].name == name
      and now[was.size].is_private == add.private
      and kept.has_no_confirmed_word(now[was.size])
    :confirm(word, _, confirm) => parse_place(word) returns place
      and place.word is not none
      and kept.changes_only_places(was, now, [place])
      and (confirm.replace or kept.keeps_confirmed(was, now))
    :accept(typed) => changes_only_there(was, now, typed) and kept.keeps_confirmed(was, now)
    :reject(word) => parse_place(word) returns place
      and kept.changes_only_places(was, now, [place])
      and kept.keeps_confirmed(was, now)
      and kept.confirms_nothing(was, now)
    :withdraw(typed) => changes_only_there(was, now, typed) and kept.confirms_nothing(was, now)
    :fill(name, _) =>
      kept.changes_only_places(was, now, [Place { text: name }]) and kept.keeps_confirmed(was, now)
    :correct(entry, _, scope) | :divide(entry, _, scope) => {
      parse_entry(entry, :look_up) returns revised
        and kept.revises_only(was, now, [revised])
        and (scope.at.is_empty() or changes_only_there(was, now, scope.at))
    }
    :join(_, parts, scope) => parse_entries(parts, :look_up) returns revised
      and kept.revises_only(was, now, revised)
      and (scope.at.is_empty() or changes_only_there(was, now, scope.at))
    :retype(line, _) => parse_place(line) returns place and kept.retypes_only(was, now, place)
    :merge(name, part) =>
      kept.merges_only(was, now, name, part) and kept.publishes_nothing(was, now)
    :remove(name, remove) => kept.removes_only(was, now, name)
      and (remove.force
        or every text in was { text.name != name or kept.has_no_confirmed_word(text) })
    :private(name) => kept.marks_only(was, now, name, true)
    :public(name) => kept.marks_only(was, now, name, false)
    :texts
      | :show(_, _)
      | :sheet(_, _)
      | :unknown(_)
      | :why(_)
      | :dictionary(_)
      | :examples(_, _) => false
  }
}

spec fn changes_only_there(was: [Transcript], now: [Transcript], typed: [Text]) -> Bool {
  parse_places(typed) returns places and kept.changes_only_places(was, now, places)
}

spec fn names_text(command: Command, name: Str) -> Bool {
  match command {
    :show(typed, _)
      | :sheet(typed, _)
      | :confirm(typed, _, _)
      | :reject(typed)
      | :why(typed)
      | :retype(typed, _) => is_in_text(typed, name)
    :accept(places) | :withdraw(places) => any typed in places { is_in_text(typed, name) }
    :correct(_, _, scope) | :divide(_, _, scope) | :join(_, _, scope) => any typed in scope.at {
      is_in_text(typed, name)
    }
    :fill(text, _) | :merge(text, _) => text == name
    :unknown(scope) => scope.text == name
    :dictionary(scope) => scope.text == name
    :examples(_, scope) => scope.text == name
    // These have no need to quote any text.
    :add(_, _, _) | :texts | :remove(_, _) | :private(_) | :public(_) => false
  }
}

spec fn names_all(command: Command, names: [Text]) -> Bool {
  every name in names { names_text(command, name) }
}

// A place begins with its text's name.
spec fn is_in_text(typed: Str, name: Str) -> Bool { typed.cut(':').0 == name.bytes }
