import ./events { Role }
import ./test_helpers/samples { dossier_of_mentions }

fn clashes(role: Role, mentions: Str) -> Text {
  found = spells.find(dossier_of_mentions(mentions), role)
  clashing_pairs(found).map(((a, b)) => "{found[a].name}/{found[b].name}").join(" ")
}

test clashes {
  :owner, "1920..1940 owner: Ana; 1930 owner: Bo"                             => "Ana/Bo"
  :owner, "1920..1940 owner: Ana; 1930 sale: Ana -> Bo"                       => "Ana/Bo"
  :owner, "1920..1930 owner: Ana; 1930 sale: Ana -> Bo; 1930..1940 owner: Bo" => ""
  :owner, "1920..1940 owner: Ana; 1930..1935 loan: Ana -> Bo"                 => ""
  :holder, "1920..1940 holder: Cy; 1930..1935 loan: Ana -> Bo"                => "Cy/Bo"
}
