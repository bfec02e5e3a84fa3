test parent_of {
  "a/b/c" => "a/b"
  "a/b"   => "a"
  "a"     => ""
}

test last_name {
  "a/b/c" => "c"
  "a"     => "a"
}
