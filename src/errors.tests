fn found(text: Str) -> Bool? { is_in(text, Set.of(["nowiki", "ref"])) }

test found {
  written(`"`)                                 => true
  `a <p id="b" class="big error red">`         => true
  "<div\nclass=\"error\""                      => true
  `<b <span class="a" class="error">`          => true
  `<span class="errors">`                      => false
  `<span class="error>">`                      => false
  `<span class='error'>`                       => false
  `<span subclass="error">`                    => false
  `<SPAN CLASS="ERROR">`                       => false
  `<b class="error">`                          => false
  `<pre class="error">`                        => false
  `<span> class="error"`                       => false
  `<ref>an error</ref>`                        => false
  `<p class="error"><ref>a</ref>`              => true
  `<ref>a</ref><p class="error"><ref name=a/>` => true
  `<ref name=a/><p class="error">`             => true
  `<Nowiki><p class="error"></nowiki>`         => none
  `<ref><ref></ref><p class="error"></ref>`    => none
}
