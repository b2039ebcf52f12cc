// The command line and the files. It exits with 1 if a code or a row had to be left out, with 2 if
// it couldn't start, and with 3 if output was lost.
import cli
import io
import printf
import ./catalog { Catalog }
import ./demands { Demands }
import ./details { Details }
import ./ingredients { Ingredients }
import ./needs { Needs }
import ./offers { RankBy }
import ./plans { Plan }
import ./rankings { Rankings }
import ./reports { Report }
import ./sheets { SheetError }
import ./shopping { ShoppingList }
import ./stock { Stock }

// Works out what a case really holds, from pack size codes such as 4/6x400g.
type Command =
  | read(codes: Codes, Lookup)  // show each code's nesting and totals
  | rank(ingredients: cli.File, offers: cli.File, Ranking)  // rank each ingredient's offers
  | order(ingredients: cli.File, offers: cli.File, needs: cli.File)  // work out whole cases
  | buy(ingredients: cli.File, offers: cli.File, needs: cli.File, Buying)  // order what's short

type Codes = List<Text> where it.size > 0

data Lookup {
  ingredients: cli.File?,  // the sheet of ingredients
  name: Text?,             // the ingredient whose details settle unclear units
} where (ingredients is none) == (name is none), "--ingredients and --for go together"

data Ranking {
  by: RankBy = :price,  // what puts an offer first
}

data Buying {
  stock: cli.File?,  // the sheet of what's already in the kitchen
}

Command is cli.Cli
Buying is cli.Cli { stock as "--stock STOCK" }
Ranking is cli.Cli { by as "--by" }
Lookup is cli.Cli { name as "--for NAME" }

data CannotStart { message: Text }

fn load<T: Owned>(file: cli.File, parse: fn(Str) -> T fails SheetError) -> T {
  text = io.read_text(file.path()) catch e { fail CannotStart { message: "{e.unquoted()}" } }
  parse(text) catch e { fail CannotStart { message: "{file}: {e.message}" } }
}

fn look_up(lookup: Lookup) -> Details {
  (some(file), some(name)) = (lookup.ingredients, lookup.name) else return Details {}
  ingredient = load(file, Ingredients.parse).find(name)
    else fail CannotStart { message: "{file} doesn't list {name}" }
  ingredient.details
}

fn run(command: Command) -> Report {
  match command {
    :read(codes, lookup) => reports.read(codes, look_up(lookup))
    :rank(ingredients_file, offers_file, ranking) => {
      known = load(ingredients_file, Ingredients.parse)
      offered = load(offers_file, text => Catalog.parse(text, known))
      reports.rank(Rankings.of(known, offered, ranking.by))
    }
    :order(ingredients_file, offers_file, needs_file) => {
      known = load(ingredients_file, Ingredients.parse)
      offered = load(offers_file, text => Catalog.parse(text, known))
      needed = load(needs_file, text => Needs.parse(text, known))
      reports.order(Plan.of(needed, offered))
    }
    :buy(ingredients_file, offers_file, needs_file, buying) => {
      known = load(ingredients_file, Ingredients.parse)
      offered = load(offers_file, text => Catalog.parse(text, known))
      needed = load(needs_file, text => Needs.parse(text, known))
      held = buying.stock.map(file => load(file, text => Stock.parse(text, known))) else Stock {}
      reports.buy(ShoppingList.of(Demands.of(needed), held, offered))
    }
  }
}

// Messages quote suppliers' text, which mustn't be able to control the terminal.
fn complain(message: Str) {
  io.print_error("packs: {printf.replace_control_chars(message)}")
}

// Prints the report, and returns the exit code.
fn show(report: Report) -> u8 {
  // Whatever becomes of the output, the buyer hears of each row that was left out.
  claim every problem in report.problems { complain(problem) called }
  claim if result == 0 { report.problems.is_empty() }

  var exit_code: u8 = if report.problems.is_empty() { 0 } else { 1 }
  io.write_stdout(report.output) catch e {
    if e.reason is :closed {
      exit_code = 141  // A reader such as `head` has had enough, which needs no message.
    } else {
      complain("the output is incomplete: {e}")
      exit_code = 3
    }
  }

  for problem in report.problems { complain(problem) }
  exit_code
}

fn main() -> u8 {
  command = cli.read<Command>("packs", reject_repeats: true) catch e { return cli.report(e) }
  report = run(command) catch e {
    complain(e.message)
    return 2
  }

  show(report)
}
