// Some messages of the web and json libraries have advice that only a programmer could act on. It's
// known by its wording, so command/refusals.tests looks for any that gets through.
import system { unquoted_line }

const programmer_advice: List<Text> = [
  " (to read that as empty, give the field an empty default, such as `= []`)",
  ". For http inside a network that you trust, pass the address through web.any_plaintext_address first",
  ", which is only followed if Request.max_redirects is set",
]

pub fn without_programmer_advice(message: LogLine) -> LogLine {
  var text: Text = "{message}"
  for advice in programmer_advice { text = text.replace(advice, "") }
  unquoted_line(text)
}
