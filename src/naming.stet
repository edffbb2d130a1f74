// What the judges know an entry by, in its copy's name and at the head of its page in a booklet.

pub const name_prefix = "poem-"
const copy_ending = ".txt"

pub fn entry_name(number: Int) -> Text { "{name_prefix}{number}" }

pub fn copy_name(number: Int) -> Text { "{entry_name(number)}{copy_ending}" }

pub fn is_copy_name(name: Str) -> Bool {
  name.strip_prefix(name_prefix)?.strip_suffix(copy_ending) is some(digits)
    and not digits.is_empty()
    and digits.bytes.all(byte => byte.is_digit())
}
