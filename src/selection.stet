// Decides which rows are kept, as --only asks, and which group each is in, as --by does.
import ./header { Column, Header }
import ./sheet { Choices }

// A column that an option names. Once a header has had it, it's that `column` under every later
// one. `cell` is where the present header has it.
pub data Pick { asked: Text, column: Column? = none, cell: Size? = none }

fn Pick.under(self, header: Header, is_first: Bool) -> Pick {
  if @column is some(column) {
    cell = header.cell_of(column)
    if cell is not none or not is_first { return Pick { asked: @asked, column, cell } }
  }

  cell = header.find(@asked)
  Pick { asked: @asked, column: cell.map(at => header.column(at)), cell }
}

pub fn Pick.name(self) -> Text {
  @column?.name else (if @asked.to_int() is none { @asked } else { "column {@asked}" })
}

pub data Filter { pick: Pick, value: Text }

pub fn Filter.is_met_by(self, cells: [Text]) -> Bool {
  @pick.cell is some(at) and cells[at] == @value
}

pub data Selection { by: Pick? = none, only: List<Filter> = [] }

pub fn Selection.new(choices: Choices) -> Selection {
  Selection {
    by: choices.by.map(asked => Pick { asked }),
    only: choices.only.map(((asked, value)) => Filter { pick: Pick { asked }, value }),
  }
}

// Returns the columns as the command line named them.
pub fn Selection.asked(self) -> List<Text> {
  (if @by is some(by) { [by.asked] } else { List<Text>() })
    + @only.map(each => copy each.pick.asked)
}

// Finds the columns in a header. If that `is_first` in its file, any that it lacks are sought anew.
pub fn Selection.under(self, header: Header, is_first: Bool) -> Selection {
  Selection {
    by: @by.map(by => by.under(header, is_first)),
    only: @only.map(each => Filter { pick: each.pick.under(header, is_first), value: each.value }),
  }
}

// Returns whether a row has one of the values that were given, in each column that was named.
pub fn Selection.keeps(self, cells: [Text]) -> Bool {
  @only.all(named => @only.any(each => each.pick.cell == named.pick.cell and each.is_met_by(cells)))
}

pub fn Selection.group_cell(self) -> Size? { (try @by).cell }

// Returns a row's group, which is empty without --by. It's none if the row lacks one.
pub fn Selection.group_of(self, cells: [Text]) -> Text? {
  by = @by else return ""
  cell = cells[try by.cell]
  if cell.is_empty() { none } else { cell }
}
