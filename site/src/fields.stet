// Reading what's typed into a form.
import unicode

pub fn whole_number(typed: Str) -> Int? { unicode.trim(typed).to_int() }
