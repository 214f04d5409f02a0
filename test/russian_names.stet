// Types at five keys a second, on a million names that aren't ASCII.
import ./analyst

const company = "Общество с ограниченной ответственностью Ромашка"

fn main() {
  if analyst.skip_unless_optimized() { return }

  analyst.save_a_million(_ => company)
  analyst.type_ahead("{company} 123456", 200ms, "\r", exit_code: 0, printed: "123456")
}
