// The airports that the forms list for an aircraft to wait at. Any other can be typed too.
import text_search

const listed: List<Text> = [
  "Athens (LGAV)", "Chania (LGSA)", "Heraklion (LGIR)", "Kalamata (LGKL)", "Kavala (LGKV)",
  "Kos (LGKO)", "Larnaca (LCLK)", "Nea Anchialos (LGBL)", "Rhodes (LGRP)", "Samos (LGSM)",
  "Thessaloniki (LGTS)",
]

pub fn like(typed: Str) -> List<Text> { listed.filter(it => text_search.contains(it, typed)) }
