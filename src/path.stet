// Paths such as "/north/black-start/steps.txt".
//
// Inside the package a path is a slash and a name, any number of times. So the root is "", and what
// follows any folder in a path is a path too.

// Returns the package's form of a caller's path, or none if it isn't a full path.
pub fn parse(text: Str) -> Str? {
  if text == "/" { return "" }
  names = try text.strip_prefix("/")
  for name in names.split('/') {
    if is_reserved(name) { return none }
  }

  text
}

pub fn is_name(name: Str) -> Bool { not is_reserved(name) and not name.has('/') }

// Each of these would give a file a second spelling.
fn is_reserved(name: Str) -> Bool { name.is_empty() or name == "." or name == ".." }

// Splits "/a/b/c" into "a" and "/b/c". The root has no first name.
pub fn split_first(path: Str) -> (Str, Str)? {
  names = try path.strip_prefix("/")
  (name, _) = names.cut('/')
  (name, names[name.size..])
}

// Splits "/a/b/c" into "/a/b" and "c".
pub fn split_last(path: Str) -> (Str, Str) {
  (folder, name) = path.cut_last('/')
  (folder, name else panic("the root has no name"))
}

pub fn is_below(path: Str, folder: Str) -> Bool {
  path.strip_prefix(folder) is some(rest) and rest.starts_with("/")
}
