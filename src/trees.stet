// Takes a JSON value apart into leaves, and puts it together again.
import json { Tree }
import ./layouts { FieldPath }

// A part of a value that isn't opened any further: anything but an object that has members.
pub data Leaf { path: FieldPath, value: read Tree }

pub spec fn is_branch(tree: Tree) -> Bool {
  tree is :object(members) and not members.names.is_empty()
}

// The leaf that these names lead to, if they lead to one.
pub spec fn leaf_at(whole: Tree?, path: [Text]) -> Tree? {
  decreases path.size
  claim if result is some(leaf) {
    not is_branch(leaf) and whole is some(tree) and leaf.weight() <= tree.weight()
  }

  tree = whole else return none
  if path.is_empty() {
    return if is_branch(tree) { none } else { some(tree) }
  }

  leaf_at(tree.member_named(path[0]), path[1..])
}

// Every value has one. Finding it is the way to show that its path isn't too long for a list.
pub spec fn has_a_leaf(whole: Tree) -> Bool {
  any path: FieldPath { leaf_at(whole, path) is not none }
}

// Whether two values are the same, apart from the order of their objects' members.
pub spec fn is_same(a: Tree, b: Tree) -> Bool {
  decreases a.weight()

  every path: FieldPath {
    leaf_at(a, path) == leaf_at(b, path)
      or (leaf_at(a, path) is some(:list(ours))
        and leaf_at(b, path) is some(:list(theirs))
        and ours.size == theirs.size
        and every index in 0..ours.size { is_same(ours[index], theirs[index]) })
  }
}

// Returns each leaf once. Their paths begin with `above`.
pub fn leaves(whole: Tree, above: FieldPath = []) -> List<Leaf> {
  from whole
  claim every leaf in result {
    above.is_prefix_of(leaf.path) and leaf_at(whole, leaf.path[above.size..]) == leaf.value
  }

  claim every path: FieldPath {
    leaf_at(whole, path) is none or any leaf in result { leaf.path == above + path }
  }

  claim result.size > 0 and are_apart(result)

  if whole is :object(members) and not members.names.is_empty() {
    var found = List<Leaf>()
    for index, name in members.names {
      invariant every leaf in found {
        above.is_prefix_of(leaf.path)
          and leaf.path.size > above.size
          and members.names[..index].has(leaf.path[above.size])
          and leaf_at(whole, leaf.path[above.size..]) == leaf.value
      }

      invariant every path: FieldPath {
        if leaf_at(whole, path) is not none
            and path.size > 0
            and members.names[..index].has(path[0]) {
          any leaf in found { leaf.path == above + path }
        }
      }

      found.append(leaves(members.values[index], (copy above) + [name]))
    }

    return found
  }

  [Leaf { path: above, value: whole }]
}

pub spec fn are_apart(found: [Leaf]) -> Bool {
  every later in 0..found.size {
    every earlier in 0..later { found[earlier].path != found[later].path }
  }
}

// Whether `part` has a leaf or a branch only where `whole` has one too.
pub spec fn is_outlined_by(part: Tree?, whole: Tree?) -> Bool {
  decreases if part is some(tree) { tree.weight() } else { 0 }

  ours = part else return true
  theirs = whole else return false
  is_branch(ours) == is_branch(theirs) and every name: Text {
    is_outlined_by(ours.member_named(name), theirs.member_named(name))
  }
}

// Adds a leaf. Returns false if there's something at that path, or a leaf on the way to it.
pub fn put(edit whole: Tree?, path: [Text], take leaf: Tree) -> Bool {
  proved require not is_branch(leaf)
  claim whole is not none
  claim if result {
    leaf_at(old whole, path) is none and every other: FieldPath {
      leaf_at(whole, other)
        == if other == path { some(old leaf) } else { leaf_at(old whole, other) }
    }
  }

  claim every model: Tree {
    if is_outlined_by(old whole, model)
        and leaf_at(model, path) is not none
        and leaf_at(old whole, path) is none {
      result and is_outlined_by(whole, model)
    }
  }

  if path.is_empty() { return replace(edit whole, leaf) is none }
  if whole is some(tree) and not (tree is :object(members) and members.names.size > 0) {
    return false
  }

  var object = whole.take() else json.from_members([])
  var member = object.edit_at([path[0]], (edit found) => replace(edit found, :null))
  was_put = put(edit member, path[1..], leaf)
  _ = object.put(path[0], member else panic("put leaves a value"))
  whole = object
  was_put
}
