// The notebook's file: damage, crashes and commands that run at the same time.
import server/scenarios { check_all_or_nothing, check_concurrent, read_file, write_file }
import ../main { refused, with_no_notebook }
import ./fixtures { with_analyses, with_texts, with_undivided_entry }

test "a notebook that was edited to have two texts of one name is refused" with scenarios {
  with_texts(() => {
    saved = read_file("glosses.json") else panic("it was just saved")
    write_file("glosses.json", saved.replace(`"rite"`, `"garden"`))
    expect refused("why garden:1.1").starts_with("the notebook can't be read")
  })
}

test "a notebook with a damaged private text is refused, and isn't quoted" with scenarios {
  with_analyses(() => {
    (sound, damaged) = each(
      (`"is_private":true,`, ""),
      (`"Tambaran","gloss"`, `"Tambaron","gloss"`),
      (`"spirit"`, `"spirit Tambaran"`),
      (`"spelling":"mambu"`, `"mambu":""`),
      (`"mambu"`, "mambu"),
    )
    saved = read_file("glosses.json") else panic("it was just saved")
    write_file("glosses.json", saved.replace(sound, damaged))
    message = refused("unknown")
    expect message.starts_with("the notebook can't be read")
    expect not ["Tambar", "spirit", "mambu"].any(word => message.contains(word))
  })
}

test "a damaged notebook is never saved over" (position: u16) with scenarios {
  with_texts(() => {
    saved = read_file("glosses.json") else panic("it was just saved")
    write_file("glosses.json", saved[..Int(position) % saved.size])
    expect refused("add new rite.txt").starts_with("the notebook can't be read")
  })
}

table Change | arguments: Str {
  add        | "add new garden.txt"
  private    | "private garden"
  confirm    | "confirm garden:1.2 wokim=build --replace"
  accept     | "accept house"
  fill       | "fill house house.sheet"
  reject     | "reject house:1.1"
  divide     | "divide wokim=make wok=work im=TR"
  retype     | "retype garden:1 --words 'Em i wokim gaden.'"
  merge      | "merge garden house"
  remove     | "remove rite --force"
}

test "two commands at once act as if one ran after the other" (first: Change, second: Change)
    with scenarios {
  set_time_limit(120s)
  with_undivided_entry(() => check_concurrent(first.arguments, second.arguments))
}

test "two first texts at once both get into the new notebook" with scenarios {
  with_no_notebook(() => check_concurrent("add garden garden.txt", "add rite rite.txt --private"))
}

test "whatever fails, the notebook is the old one or the new one" with scenarios {
  set_time_limit(120s)
  with_undivided_entry(() => check_all_or_nothing(each(Change.all).arguments, reads: [
    "texts", "show garden",
  ]))
}
