// The policy says what to do with each column. A table's rows can only be rewritten with a Plan,
// and only this module can make one.
import ./schema { Column, ColumnName }

// Columns whose substitutes are in the same group get the same substitute for the same value.
pub type Action = keep | blank | alias | substitute(group: Text)

pub type Policy { actions: Map<ColumnName, Action> }

pub type BadPolicy = malformed(line: Int) | repeated(line: Int, ColumnName)

pub BadPolicy is Shown {
  fn text(self) -> Text {
    match self {
      :malformed(line) =>
        "line {line}: expected TABLE.COLUMN, and then keep, blank, alias or substitute GROUP"
      :repeated(line, name) => "line {line}: {name} already has a policy"
    }
  }
}

// The ways in which a policy can fail to suit a table.
pub type Unsuitable =
  | missing(List<ColumnName>)
  | needs_text(ColumnName)
  | loses_uniqueness(ColumnName)
  | breaks_link(source: ColumnName, target: ColumnName)

pub Unsuitable is Shown {
  fn text(self) -> Text {
    match self {
      :missing(names) => "no policy for {names.map(name => "{name}").join(", ")}"
      :needs_text(name) => "{name} isn't TEXT, so it can't have an alias"
      :loses_uniqueness(name) => "{name} is UNIQUE, but its policy can make two values equal"
      :breaks_link(source, target) => "the policy would break the link from {source} to {target}"
    }
  }
}

pub data Rule { column: Column, action: Action }

// A rule for each of a table's columns, in order.
pub type Plan { pub readonly rules: List<Rule> }

fn parse_action(words: [Str]) -> Action? {
  match words {
    ["keep"] => :keep
    ["blank"] => :blank
    ["alias"] => :alias
    ["substitute", group] if schema.is_name(group) => :substitute(group)
    else => none
  }
}

pub fn Policy.parse(text: Str) -> Policy {
  var actions = Map<ColumnName, Action>()
  for index, line in text.lines() {
    words = line.cut('#').0.words().list()
    if words.is_empty() { continue }
    name = ColumnName.parse(words[0]) else fail BadPolicy.malformed(index + 1)
    action = parse_action(words[1..]) else fail BadPolicy.malformed(index + 1)
    if actions.has(name) { fail BadPolicy.repeated(index + 1, name) }
    actions[name] = action
  }

  Policy { actions }
}

// NULLs never clash with each other, and link to nothing.
fn Rule.writes_only_nulls(self) -> Bool { @action is :blank and @column.is_nullable }

fn Action.is_one_to_one(self) -> Bool {
  match self {
    :keep | :substitute(_) => true
    :blank | :alias => false
  }
}

fn Policy.objection(self, rule: Rule) -> Unsuitable? {
  column = rule.column
  if rule.action is :alias and column.kind is not :text { return :needs_text(column.name) }
  if rule.writes_only_nulls() { return none }
  if column.is_unique and not rule.action.is_one_to_one() { return :loses_uniqueness(column.name) }
  target = try column.references
  if rule.action.is_one_to_one() and @actions.get(target) == rule.action { return none }
  if @actions.has(target) { :breaks_link(column.name, target) } else { :missing([target]) }
}

pub spec fn Policy.gives(self, rule: Rule) -> Bool { @actions.get(rule.column.name) == rule.action }

pub fn Policy.plan(self, columns: [Column]) -> Plan {
  // There's no default. Each column gets the action that's written for it, or is named as missing.
  claim every column in columns {
    if not @actions.has(column.name) { fails Unsuitable.missing(names) and names.has(column.name) }
  }

  claim if succeeds {
    result.rules.size == columns.size
      and every i, rule in result.rules { rule.column == columns[i] and @gives(rule) }
  }

  // Unless a column becomes NULL, it's treated just like the one that it links to.
  claim if succeeds {
    every rule in result.rules {
      if rule.column.references is some(target) and @actions.get(target) != rule.action {
        rule.action is :blank and rule.column.is_nullable
      }
    }
  }

  // A key or a link is never given values that could repeat, other than NULL.
  claim if succeeds {
    every rule in result.rules {
      if rule.column.is_unique or rule.column.references is not none {
        rule.action is :keep | :substitute(_) or (rule.action is :blank and rule.column.is_nullable)
      }
    }
  }

  // An alias of a number or a date needn't be a valid one.
  claim if succeeds {
    every rule in result.rules { rule.action is not :alias or rule.column.kind is :text }
  }

  // Any column may be kept or substituted if its link agrees, or blanked if it allows NULL. One
  // that's neither a key nor a link may always be blanked, and if it's TEXT may have an alias.
  claim if columns.all(column => {
    action = @actions.get(column.name)
    is_free = not column.is_unique and column.references is none
    match action {
      some(:keep | :substitute(_)) => @actions.get(column.references else column.name) == action
      some(:blank) => is_free or column.is_nullable
      some(:alias) => is_free and column.kind is :text
      none => false
    }
  }) {
    succeeds
  }

  var rules = List<Rule>()
  for column in columns {
    action = @actions.get(column.name) else fail Unsuitable.missing(@missing_names(columns))
    rules.push(Rule { column, action })
  }

  for rule in rules {
    if @objection(rule) is some(objection) { fail objection }
  }

  Plan { rules }
}

fn Policy.missing_names(self, columns: [Column]) -> List<ColumnName> {
  columns.map(column => column.name).filter(name => not @actions.has(name))
}
