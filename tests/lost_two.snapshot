Hчz…4хt%BR?гdAcCanaAdCanadCanaѓОЈVТрт`„Р% „(єол NрIPГ@ѓч¦Xж«н0u †d‚P;©АЭ™Ac@њ‚P;©АЭ™Ad0uDbetoѓОЈVТрт`„Р% „(єол NрIPГ@ѓч¦Xж«н † †`bAcAd`ЎШ]°™5Р*ъDshop‚ъA:ї;я^jx<F