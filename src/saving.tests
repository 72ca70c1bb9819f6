import ./drafts
import ./samples

fn line_of(wording: Str) -> Int? {
  first_rewritten_line(samples.site(), samples.title("TM:T"), tidied(wording))
}

test "the first line that a save would rewrite is found in drawn proposals" (seed: u64) {
  draft = drafts.draw(i128(seed) * 16 + each(0..16))
  expect line_of(draft.text) == draft.line
}

// Drawn proposals only have markup that matches up.
test line_of {
  `{{subst:H`                                       => none
  `{{{subst:H}}`                                    => 1
  `{{{{subst:H}}|a}}`                               => 1
  `{{<!-- -->subst:H}}`                             => none
  `{{subst:H<!-- <noinclude/> -->}}`                => 1
  `{{subst:H<noinclude/>}}`                         => none
  `<includeonly>{{</includeonly>subst:H}}`          => none
  `<includeonly>{{subst:H}}<nowiki>~~~</nowiki>`    => 1
  `<includeonly>{{subst:H}}<nowiki>~~</nowiki>`     => none
  "<includeonly>\n<!--~~~--></includeonly>"         => 2
  "<includeonly></includeonly><!--~~~-->"           => none
  "<nowiki><includeonly>~~~</includeonly></nowiki>" => none
  "<includeonly>\r~~~"                              => 2
  "<includeonly><!--</includeonly>~~~-->"           => 1
  "<nowiki>~~~"                                     => 1
  "<ref name=~~~>"                                  => 1
  "<noinclude ~~~>"                                 => 1
  "<!-- ~~~"                                        => none
  "a\n <!--~~~--> <!--~~~-->\n~~~"                  => 3
}

test "a substitution is found however deeply calls nest in it or around it" {
  (opening, closing) = (`{{a|`.repeat(200), `}}`.repeat(200))
  expect line_of(opening + "\n" + `{{subst:H|` + opening + closing + `}}` + closing) == 2
}
