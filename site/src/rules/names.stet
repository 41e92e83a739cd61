import json { Json }

// The three jars, in the order that they stand on the shelf.
pub table JarName | label: Str {
  agnes           | "Agnes"
  boris           | "Boris"
  clover          | "Clover"
}

pub JarName is Json
