// Words the findings for a person to read.
import ./ram { Ram }

pub fn write(ram: Ram) -> Text {
  "RAM {ram.extent}, overwritten {ram.overwritten.map(region => "{region}").join(", ")}\n"
}
