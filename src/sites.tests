import ./samples

fn function_named(written: Str) -> Text { samples.site().words.function(written) else "none" }

test function_named {
  "#IF"      => "#if"
  "#si"      => "#if"
  "lc"       => "lc"
  "PAGENAME" => "pagename"
  "pagename" => "none"
  "#unknown" => "none"
  "User"     => "none"
}

fn redirect(text: Str) -> Text { samples.site().redirect_in(text)?.text else "none" }

test redirect {
  "#REDIRECT [[template:greet]]"         => "Template:Greet"
  "\n#redirect: [[:TM:A%26B#top|x]] and" => "Template:A&B"
  "#Weiterleitung[[Köln]]"               => "Köln"
  "See #REDIRECT [[A]]"                  => "none"
  "#REDIRECT [[A"                        => "none"
  "#REDIRECT A"                          => "none"
}

test "each of the wiki's words is read in another case just if the wiki says so" {
  words = samples.site().words
  for word in samples.words() {
    for alias in word.aliases {
      for written in [alias.lower_ascii(), alias.upper_ascii()] {
        expect (words.strip(word.id, written) == "")
          == (written == alias or not word.is_case_sensitive)
      }
    }
  }
}
