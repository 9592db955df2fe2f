import ./fixtures { first_backup }

// The path to each member of an object, at any depth.
fn members_of(tree: json.Tree) -> List<List<Text>> {
  var paths = List<List<Text>>()
  if tree is :list(items) {
    for at, item in items { paths.append(members_of(item).map(it => ["{at}"] + it)) }
  } else if tree is :object(fields) {
    for at, name in fields.names {
      paths.push([name])
      paths.append(members_of(fields.values[at]).map(it => [name] + it))
    }
  }

  paths
}

test "a file is refused if it lacks anything that the first backups had" {
  whole = json.Tree.read_json(first_backup) else panic("it isn't JSON")
  expect read_backup(whole.json()) is not none
  for member in members_of(whole) {
    path = member.map(it => it[..])
    var without = copy whole, emptied = copy whole
    expect without.remove_at(path) is not none and emptied.put_at(path, :null)
    expect (member, read_backup(without.json()) is none) == (member, true)
    expect (member, read_backup(emptied.json()) is none) == (member, true)
  }
}
