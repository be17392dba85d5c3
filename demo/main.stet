// A program that uses the package. It fits some pasted code to a file, as an editor would.

import indentation

const tab_width = 4
const file = "def greet(names):\n\tprint(\"Hello\")\n"
const pasted = "    for name in names:\n      print(name,\n            end=\" \")\n"

fn main() {
  unit = match indentation.detect(file, tab_width) {
    :clear(found) | :mixed(found) => found
    :missing => :spaces(4)
  }

  // The pasted code goes one level in, and takes on the file's own unit.
  level = unit.width(tab_width)
  edited = file + indentation.fit(pasted, unit, level, tab_width)
  Console.print(edited.replace("\t", "--->"))

  // Moving the loop to the left would take it out of the function.
  _ = indentation.shift(edited, :headed_by(2), -level, unit.style(), tab_width) catch refusal {
    Console.print("Can't move the loop: {refusal}")
    return
  }
}
