test "a path is followed as far as it exists" {
  var tree = Tree<Int>.new(0)
  north = tree.add(root, "north", 1)
  pumps = tree.add(north, "pumps", 2)
  expect tree.follow("/north/pumps") == (pumps, "")
  expect tree.follow("/north/fans/a") == (north, "/fans/a")
  expect tree.find("") == root and tree.find("/pumps") is none
  expect tree.path_of(pumps) == "/north/pumps" and tree.value(pumps) == 2
}

test "a removed node's id is used again" {
  var tree = Tree<Int>.new(0)
  for n in 0..100 { tree.remove(tree.add(root, "{n}", n)) }
  expect tree.nodes.size == 2 and not tree.has(1) and not tree.has(2) and tree.is_leaf(root)
}

type Name = a | b | c

// A number picks one of the paths that exist.
type Step = add(u8, Name) | move(u8, u8, Name) | remove(u8)

test "a tree agrees with a list of paths" (steps: List<Step>) {
  var tree = Tree<Int>.new(0), paths: List<Text> = [""]
  for step in steps {
    match step {
      :add(parent, name) => {
        folder = picked(paths, parent)
        if paths.has("{folder}/{name}") { continue }
        _ = tree.add(id_of(tree, folder), name.name, 0)
        paths.push("{folder}/{name}")
      }
      :move(node, parent, name) => {
        from = picked(paths, node)
        folder = picked(paths, parent)
        to = "{folder}/{name}"
        expect tree.is_within(id_of(tree, folder), id_of(tree, from)) == is_under(folder, from)
        if is_under(folder, from) or paths.has(to) { continue }
        tree.move(id_of(tree, from), id_of(tree, folder), name.name)
        paths = paths.map(each_path => moved(each_path, from, to))
      }
      :remove(node) => {
        top = picked(paths, node)
        if top.is_empty() { continue }
        tree.remove(id_of(tree, top))
        expect tree.find(top) is none
        paths.retain(each_path => not is_under(each_path, top))
      }
    }

    expect tree.subtree(root).map(id => tree.path_of(id)).sorted() == paths.sorted()
    expect paths.all(each_path => tree.path_of(id_of(tree, each_path)) == each_path)
  }
}

fn picked(paths: [Text], pick: u8) -> Text { paths[Int(pick) % paths.size] }
fn id_of(tree: Tree<Int>, text: Str) -> Id { tree.find(text) else panic("the tree lacks a path") }
fn is_under(text: Str, top: Str) -> Bool { "{text}/".starts_with("{top}/") }

fn moved(text: Str, from: Str, to: Str) -> Text {
  if is_under(text, from) { "{to}{text[from.size..]}" } else { text }
}

test "removing from a crowded table leaves the other names findable" {
  var tree = Tree<Int>.new(0)
  for n in 0..4095 { _ = tree.add(root, "{n}", n) }
  for n in 0..4095 by 3 { tree.remove(id_of(tree, "/{n}")) }
  for n in 0..4095 { expect (tree.child(root, "{n}") is none) == (n % 3 == 0) }
}
