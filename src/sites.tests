import ./samples

fn function_named(written: Str) -> Text { samples.site().words.function(written) else "none" }

test function_named {
  "#IF"      => "#if"
  "#si"      => "#if"
  "lc"       => "lc"
  "PAGENAME" => "pagename"
  "pagename" => "none"
  "#unknown" => "none"
  "User"     => "none"
}

fn redirect(text: Str) -> Text { samples.site().redirect_in(text)?.text else "none" }

test redirect {
  "#REDIRECT [[template:greet]]"         => "Template:Greet"
  "\n#redirect: [[:TM:A%26B#top|x]] and" => "Template:A&B"
  "#Weiterleitung[[Köln]]"               => "Köln"
  "See #REDIRECT [[A]]"                  => "none"
  "#REDIRECT [[A"                        => "none"
  "#REDIRECT A"                          => "none"
}
