// Finds which of one kind's patterns an event matches, without trying each. They're kept as a tree,
// in which a pattern is at the end of the path that its fields and their values spell.
import json
import ./event { parse_stored }
import ./query { Pattern, field_value }

type Node {
  patterns: List<Size> = [],
  children: Map<Text, Map<Text, Size>> = Map(),  // by a field's name, and then its value
}

// The root is the first node.
pub type Matcher { nodes: List<Node> }

pub fn Matcher.new(patterns: [Pattern]) -> Matcher {
  var nodes: List<Node> = [Node {}]
  for position, pattern in patterns {
    var at: Size = 0
    for name, value in pattern.fields {
      unused = nodes.size
      at = nodes[at].children.get_or_insert(name, Map()).get_or_insert(value, unused)
      if at == unused { nodes.push(Node {}) }
    }

    nodes[at].patterns.push(position)
  }

  Matcher { nodes }
}

// Passes on the position of each pattern that an event with these fields matches, in no set order.
pub fn Matcher.each_match(self, stored: Str, visit: fn(Size)) {
  for position in @nodes[0].patterns { visit(position) }

  // Fields are parsed only if a pattern asks about them.
  if stored.is_empty() or @nodes.size == 1 { return }

  document = parse_stored(stored)
  var at: Size = 0, reached = List<Size>()
  loop {
    @nodes[at].each_child(document.root(), child => {
      for position in @nodes[child].patterns { visit(position) }
      if not @nodes[child].children.is_empty() { reached.push(child) }
    })

    at = reached.pop() else return
  }
}

// Passes on the children that these fields lead to. It goes through whichever has fewer names.
fn Node.each_child(self, fields: json.Node, visit: fn(Size)) {
  if @children.size == 1 or @children.size <= members(fields).count() {
    for name, by_value in @children {
      if field_value(fields, name) is some(value) and by_value.get(value) is some(child) {
        visit(child)
      }
    }
  } else {
    for member in members(fields) {
      by_value = @children.get(member.name) else continue
      if field_value(fields, member.name) is some(value) and by_value.get(value) is some(child) {
        visit(child)
      }
    }
  }
}

fn members(fields: json.Node) -> json.Members {
  fields.as_object() else panic("an event's fields are an object")
}
