// Draws a Go package at random. As it writes each line, it notes what the line declares and uses,
// so it knows the truth about the package without reading it.
import random
import ./problem { Pin, Problem }
import ./source {
  BlankImport, Bond, BondKind, Declaration, DirectUse, File, Kind, NameGroup, PrivateName,
  Reference, Source,
}

pub data Drawing { files: List<File>, truth: Source }

// A struct has a field x, and may embed another. The other numbers are those of structs too.
type Form =
  | structure(embedded: Size?)
  | interface
  | method(owner: Size)
  | function
  | variable(of: Size)
  | blank(has_call: Bool, of: Size)
  | constant
  | pair(Pair)
  | second_of_pair

type Pair = list | sequence | group

data Item { name: Text, form: Form }

type Draft {
  rng: random.Rng,
  items: List<Item> = [],
  files: List<File> = [],
  declarations: List<Declaration> = [],
  references: List<Reference> = [],
  direct_uses: List<DirectUse> = [],
  bonds: List<Bond> = [],
  blank_imports: List<BlankImport> = [],
  private_names: List<PrivateName> = [],
  // Each name, public or not, with a declaration that mentions it.
  mentions: List<(Text, Size)> = [],
  twins: List<(Text, Text)> = [],
}

pub fn draw(seed: u32, size: Size) -> Drawing {
  var draft = Draft { rng: random.new(seed) }
  draft.items.push(Item { name: draft.new_name(), form: :structure(none) })
  while draft.items.size < size { draft.choose_item(size) }

  for index in 0..size {
    if draft.items[index].form is :second_of_pair { continue }
    if index == 0 or draft.rng.below(4) == 0 { draft.start_file() }
    draft.write_item(index)
  }

  truth = Source {
    package_name: "drawn",
    declarations: draft.declarations,
    references: draft.references,
    direct_uses: draft.direct_uses,
    bonds: draft.bonds,
    name_groups: draft.name_groups(),
    blank_imports: draft.blank_imports,
    skipped_files: [],
  }

  Drawing { files: draft.files, truth }
}

// Pins a declaration or two to each package, and returns the arguments that say so.
pub fn Drawing.pin(self, seed: u32, package_count: Size) -> (Problem, Text) {
  var rng = random.new(seed)
  var packages: List<Text> = ["web", "auth", "main", "core", "billing", "mail"]
  rng.shuffle(edit packages)
  packages.truncate(package_count)
  var chosen = List.filled_by(@truth.declarations.size, index => Size(index))
  rng.shuffle(edit chosen)
  pins = List.filled_by(package_count + rng.below(3), index => {
    Pin { declaration: chosen[index], package: index % package_count }
  })

  arguments = List.filled_by(package_count, package => {
    names = pins.filter(pin => pin.package == package).map(pin => {
      declaration = @truth.declarations[pin.declaration]
      if declaration.name is "init" | "_" { declaration.place } else { declaration.name }
    })

    "{packages[package]}={names.join(",")}"
  })

  (Problem { code: @truth, packages, pins: Set.of(pins) }, arguments.join(" "))
}

// Pins some files, names and places, and returns the arguments that say so, in any order. There's
// no problem if they're bad arguments.
pub fn Drawing.pin_files(self, seed: u32) -> (Problem?, Text) {
  var rng = random.new(seed), wishes = List<(Size, Text)>()
  packages: List<Text> = ["web", "core"]
  declarations = @truth.declarations
  for turn in 0..2 + rng.below(3) {
    chosen = declarations[rng.below(declarations.size)]
    wishes.push((turn % 2, [chosen.file, chosen.file, chosen.name, chosen.place][rng.below(4)]))
  }

  rng.shuffle(edit wishes)
  arguments = wishes.map(((package, name)) => "{packages[package]}={name}").join(" ")
  var pins = Set<Pin>()
  for index, declaration in declarations {
    by_name = wishes.filter(wish => wish.1 == declaration.name or wish.1 == declaration.place)
    by_file = wishes.filter(wish => wish.1 == declaration.file)
    for equals in [by_name, by_file] {
      if equals.any(wish => wish.0 != equals[0].0) { return (none, arguments) }
    }

    if (by_name + by_file).first() is some((package, _)) {
      pins.add(Pin { declaration: index, package })
    }
  }

  if Set.of(pins.map(pin => pin.package)).size < 2 { return (none, arguments) }
  (Problem { code: @truth, packages, pins }, arguments)
}

fn Draft.new_name(edit self) -> Text {
  if @rng.below(3) == 0 { "D{@items.size}" } else { "d{@items.size}" }
}

// One of the first `limit` items that passes the test.
fn Draft.pick(edit self, limit: Size, is_wanted: fn(Item) -> Bool) -> Size? {
  candidates = List.filled_by(limit, index => Size(index)).filter(index => is_wanted(@items[index]))
  if candidates.is_empty() { none } else { candidates[@rng.below(candidates.size)] }
}

fn Draft.choose_item(edit self, size: Size) {
  name = @new_name()
  structure = @pick(@items.size, item => item.form is :structure(_)) else panic("the first is one")
  match @rng.below(14) {
    0 => @items.push(Item { name, form: :structure(none) })
    1 => @items.push(Item { name, form: :structure(structure) })
    2 => @items.push(Item { name, form: :interface })
    3 | 4 => {
      method = "{@items[structure].name}.{["m", "m", "n", "M"][@rng.below(4)]}"
      @items.push_unique(Item { name: method, form: :method(structure) })
    }
    5 => @items.push(Item { name, form: :variable(structure) })
    6 => @items.push(Item { name, form: :constant })
    7 => if @items.size + 2 <= size {
      @items.push(Item { name, form: :pair(Pair.all[@rng.below(3)]) })
      @items.push(Item { name: @new_name(), form: :second_of_pair })
    }
    8 => @items.push(Item { name: "init", form: :function })
    9 | 10 => @items.push(Item { name: "_", form: :blank(@rng.below(3) > 0, structure) })
    else => @items.push(Item { name, form: :function })
  }
}

fn Draft.start_file(edit self) {
  @files.push(File { name: "f{@files.size.zero_pad(3)}.go", contents: [] })
  @write("package drawn")

  // Only unsafe can be imported with no installation of Go.
  while @rng.below(4) == 0 {
    @write([`import _ "unsafe"`, "import (_ `unsafe`)"][@rng.below(2)])
    @blank_imports.push(BlankImport { path: "unsafe", place: @place() })
  }
}

fn Draft.write(edit self, line: Str) { @files[@files.size - 1].contents.extend("{line}\n") }

// The place of the line that was written last.
fn Draft.place(self) -> Text {
  file = @files[@files.size - 1]
  "{file.name}:{file.contents.count(byte => byte == '\n')}"
}

fn Draft.write_item(edit self, index: Size) {
  name = copy @items[index].name
  match copy @items[index].form {
    :structure(embedded) => {
      embedding = embedded.map(other => "; *{@items[other].name}") else ""
      @declare(:named_type, "type {name} struct\{ x int{embedding} }")
      @add_name("{name}.x")
      if embedded is some(other) { @refer_to(other) }
    }
    :interface => {
      @declare(:named_type, "type {name} interface\{ m() }")
      @add_name("{name}.m")
      for item in copy @items {
        if item.form is :interface { @twins.push(("{name}.m", "{item.name}.m")) }
        if item.name.ends_with(".m") { @twins.push(("{name}.m", item.name)) }
      }
    }
    :method(owner) => {
      @declare(:method, "func ({name.replace(".", ") ")}() \{")
      @refer_to(owner)
      @bonds.push(Bond { first: owner, second: index, kind: :method_of_type })
      @write_body()
    }
    :function => {
      @declare(:function, "func {name}() \{")
      @write_body()
    }
    :variable(of) => {
      @declare(:variable, "var {name} {@items[of].name}")
      @refer_to(of)
    }
    :blank(has_call, of) => {
      @declare(:variable, "var _ = (*{@items[of].name})(")
      @refer_to(of)
      if has_call {
        @write("func() (_ *{@items[of].name}) \{")
        @write_body(ending: "return }())")
      } else {
        @write("nil)")
      }
    }
    :constant => {
      earlier = @pick(index, item => item.form is :constant)
      @declare(:constant, "const {name} = {earlier.map(other => @items[other].name) else "1"}")
      if earlier is some(other) { @refer_to(other) }
    }
    :pair(pair) => @write_pair(pair, index)
    :second_of_pair => panic("it's written with the first")
  }
}

fn Draft.write_pair(edit self, pair: Pair, first: Size) {
  (one, other) = (copy @items[first].name, copy @items[first + 1].name)
  match pair {
    :list => {
      @declare(:variable, "var {one}, {other} int")
      @add_declaration(:variable)
      @bonds.push(Bond { first, second: first + 1, kind: :same_list })
    }
    :sequence => {
      (start, end) = [("iota", ""), ("iota", " = iota"), ("7", " = iota"), ("7", "")][@rng.below(4)]
      @declare(:constant, "const ({one} = {start}")
      @declare(:constant, "{other}{end})")
      @bonds.push(Bond { first, second: first + 1, kind: :same_sequence })
    }
    :group => {
      @declare(:constant, "const ({one} = 1")
      @declare(:constant, "{other} = 2)")
    }
  }
}

// Most uses point backward, so that most pins can be honored.
fn Draft.write_body(edit self, ending: Str = "}") {
  for _ in 0..@rng.below(4) {
    limit = if @rng.below(8) == 0 { @items.size } else { @declarations.size }
    used = @pick(limit, item => item.name is not "init" | "_") else continue
    match @rng.below(6) {
      0 => {
        @write(`_ = func() {`)
        @write_use(used, does_run: false)
        @write("}")
      }
      1 => {
        @write(`func() {`)
        @write_use(used)
        @write("}()")
      }
      else => @write_use(used)
    }
  }

  @write(ending)
}

fn Draft.is_variable(self, index: Size) -> Bool {
  first = if @items[index].form is :second_of_pair { index - 1 } else { index }
  @items[first].form is :variable(_) | :pair(:list)
}

fn Draft.write_use(edit self, used: Size, does_run: Bool = true) {
  name = copy @items[used].name
  form = copy @items[used].form
  is_hidden = form is not :method(_) and @rng.below(4) == 0
  if is_hidden and @rng.below(2) == 0 { return @write_local(name, "0") }

  is_call = not is_hidden and form is :function | :method(_) and @rng.below(3) > 0
  if does_run and (is_call or @is_variable(used)) and used != @current() {
    @direct_uses.push(DirectUse { from: @current(), to: used })
  }

  if is_hidden {
    @write_local(name, if form is :structure(_) | :interface { "[]{name}\{}" } else { name })
    return @refer_to(used)
  }

  match form {
    :structure(embedded) => @write_struct_use(used, embedded)
    :interface => {
      @write("_ = {name}.m")
      @mention("{name}.m")
    }
    :method(owner) => {
      @write(if is_call { "{name.replace(".", `{}.`)}()" } else { "_ = {name}" })
      @mention(name)
      return @refer_to(owner)
    }
    :variable(of) => match @items[of].form {
      :structure(some(embedded)) if @rng.below(2) == 0 => {
        @write("_ = {name}.{@items[embedded].name}")
        @mention(@items[embedded].name)
      }
      else => {
        @write("{name}.x++")
        @mention("{@items[of].name}.x")
      }
    }
    :function if is_call => @write("{name}()")
    :function | :constant | :pair(_) | :second_of_pair => @write("_ = {name}")
    :blank(_, _) => panic("nothing can name it")
  }

  @refer_to(used)
}

// Writes a local that's spelled like a declaration. The value comes before it hides that, and every
// other use of the name comes after.
fn Draft.write_local(edit self, name: Str, value: Str) {
  others: List<Str> = [
    `NAME := VALUE; _ = NAME`,
    `var NAME = VALUE; _ = NAME`,
    `for _, NAME := range []any{VALUE} { _ = NAME }`,
    `switch NAME := any(VALUE).(type) { case int: _ = NAME; default: _ = NAME }`,
    `func(NAME any) { _ = NAME }(VALUE)`,
    `_ = VALUE; type NAME []NAME`,
  ]
  groups: List<Str> = [
    `const (NAME = len([1]any{VALUE}) REPEATS)`,
    `const (first = len([1]any{VALUE}) REPEATS; NAME REPEATS)`,
    `const (NAME, _ = iota, len([1]any{VALUE}); _, _)`,
    `const (NAME = len([1]any{VALUE}); next = NAME + iota REPEATS)`,
  ]

  // A repeated line would use the constant in place of the declaration, so that can't be a type.
  statements = if value.starts_with("[]") { others } else { others + groups }
  statement =
    statements[@rng.below(statements.size)].replace(" REPEATS", "; _".repeat(@rng.below(3)))
  @write("\{ {statement.replace("NAME", name).replace("VALUE", value)} }")
}

fn Draft.write_struct_use(edit self, used: Size, embedded: Size?) {
  name = copy @items[used].name
  match @rng.below(4) {
    0 => @write("var _ {name}")
    1 => {
      @write("_ = {name}\{x: 1}")
      @mention("{name}.x")
    }
    2 => {
      @write(if embedded is none { "_ = {name}\{1}" } else { "_ = {name}\{1, nil}" })
      @mention("{name}.x")
      if embedded is some(other) { @mention(@items[other].name) }
    }
    else => {
      alike = @pick(@items.size, item => item.form == :structure(embedded)) else panic("it's one")
      @write("_ = {name}({@items[alike].name}\{})")
      @refer_to(alike)
      @twins.push(("{name}.x", "{@items[alike].name}.x"))
    }
  }
}

// The declaration that's being written.
fn Draft.current(self) -> Size { @declarations.size - 1 }

fn Draft.declare(edit self, kind: Kind, line: Str) {
  @write(line)
  @add_declaration(kind)
}

fn Draft.add_declaration(edit self, kind: Kind) {
  name = copy @items[@declarations.size].name
  is_startup = name == "init" or @items[@declarations.size].form is :blank(true, _)
  file = copy @files[@files.size - 1].name
  @declarations.push(Declaration { name, kind, file, place: @place(), is_startup })
  if name != "init" { @add_name(name) }
}

fn Draft.add_name(edit self, name: Str) {
  @mention(name)
  (whole, member) = name.cut('.')
  if (member else whole)[0] is 'a'..='z' {
    @private_names.push(PrivateName {
      name,
      place: @place(),
      declaration: @current(),
      fields: @fields_called(name),
    })
  }
}

fn Draft.fields_called(self, name: Str) -> List<Text> {
  if name.ends_with(".x") { return [name] }
  @items
    .filter(item => item.form is :structure(some(embedded)) and @items[embedded].name == name)
    .map(item => "{item.name}.{name}")
}

fn Draft.mention(edit self, name: Str) { @mentions.push((name, @current())) }

fn Draft.refer_to(edit self, to: Size) {
  from = @current()
  @mention(@items[to].name)
  if from != to and @references.all(r => r.from != from or r.to != to) {
    @references.push(Reference { from, to, place: @place() })
  }
}

// A group that only one declaration mentions is left out.
fn Draft.name_groups(self) -> List<NameGroup> {
  var label_of = Map.of(@private_names, it => (it.name, it.name))
  for (one, other) in @twins {
    (kept, dropped) = (copy label_of[one], copy label_of[other])
    for _, edit label in label_of {
      if label == dropped { label = kept }
    }
  }

  @private_names.group_by(it => label_of[it.name]).values().filter_map(names => {
    uses = @mentions.filter(((name, _)) => names.any(it => it.name == name))
    mentions = Set.of(uses.map(use => use.1)).keys().sorted()
    if mentions.size > 1 { NameGroup { names, mentions } } else { none }
  })
}
