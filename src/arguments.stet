// Names on the command line, which are read as they were typed.
import system
import ./keys { Name }

// A name that's only looked up needn't be UTF-8, since an older folder may have such a one.
pub type AnyName = Argument
  where Name.of(it.typed) is not none, "can't be empty, or begin or end with a space"

// A name that's going to be saved.
pub type Utf8Name = AnyName where it.is_utf8, "isn't UTF-8"

pub data Argument { typed: Text, is_utf8: Bool }

pub Argument is Shown {
  fn text(self) -> Text { @typed }
}

pub Argument is FromText {
  // `escaped` has private-use characters in place of bytes that aren't UTF-8, and in place of those
  // very characters. Text that isn't UTF-8 keeps that form, which is how older folders have it.
  fn read(escaped: Str) -> Argument? {
    match system.raw_name_bytes(escaped).into_text() {
      some(typed) => Argument { typed, is_utf8: true }
      none => Argument { typed: escaped, is_utf8: false }
    }
  }
}
