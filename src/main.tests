// These tests run the real main on a simulated machine.
import server/scenarios { CommandResult, run_command, write_file }
import ./shop { market_headings, seller_headings }

const seller = seller_headings + "KS,Oxford,Gömlek,Kırmızı,S,1\nKM,Oxford,Gömlek,Kırmızı,M,2\n"
const marketplace = market_headings + "L1,P1,Red,36,1\nL2,P1,Red,38,2\n"

fn with_tool(scene: fn()) {
  scenarios.run(main, autostart: false, files: [("seller", seller), ("market", marketplace)], scene)
}

test "matches prints a table" with scenarios {
  with_tool(() => {
    expect run_command("matches seller market") == CommandResult {
      stdout: """
        listing  page  color  size  sku  result
        L1       P1    Red    36    KS   by_barcode
        L2       P1    Red    38    KM   by_barcode

        """,
    }
  })
}

test "options shows each label once" with scenarios {
  with_tool(() => {
    write_file("market", "{marketplace}L3,P1,KIRMIZI,38,\n")
    expect run_command("options seller market") == CommandResult {
      stdout: """
        family  category  option  marketplace  seller   source
        Oxford  Gömlek    color   KIRMIZI      Kırmızı  spelling
        Oxford  Gömlek    color   Red          Kırmızı  family
        Oxford  Gömlek    size    36           S        family
        Oxford  Gömlek    size    38           M        family

        """,
    }
  })
}

test "check ends with 1 if it finds a problem" with scenarios {
  with_tool(() => {
    expect run_command("check seller market")
      == CommandResult { stdout: "Matched 2 of 2 listings, and found 0 problems.\n" }

    write_file("market", "{marketplace}L3,P1,Red,36,9\u{1b}\n")
    expect run_command("check seller market") == CommandResult {
      exit_code: 1,
      stdout: """
        Barcodes that don't fit their options (1): may send the wrong item
          Red / 36 means Oxford (Gömlek) in Kırmızı / S, whose barcode isn't 9\u{fffd}.
            page P1; listing L3; SKU KS

        Matched 2 of 3 listings, and found 1 problem.

        """,
    }

    as_csv = run_command("check seller market --csv")
    expect as_csv.exit_code == 1
    expect as_csv.stdout
      == "\u{feff}kind,wrong_item_risk,pages,listings,skus,detail\n"
        + `"wrong_barcode","yes","P1","L3","KS",`
        + "\"Red / 36 means Oxford (Gömlek) in Kırmızı / S, whose barcode isn't 9\u{1b}.\"\n"
  })
}

test "an export can't run a formula or steer the terminal" with scenarios {
  with_tool(() => {
    write_file("market", "listing,page,Shade,Fit,barcode\n=A1(),P1,Red\u{1b}[2J,36,1\n")
    command = "matches seller market --color-column Shade --size-column Fit"
    expect run_command("{command} --csv").stdout.contains("'=A1()")
    expect run_command(command).stdout.contains("Red\u{fffd}[2J")
  })
}

test "an export that can't be read ends with 2" with scenarios {
  with_tool(() => {
    expect run_command("matches seller gone")
      == CommandResult { exit_code: 2, stderr: "variants: gone: no such file or folder\n" }
    expect run_command("matches market seller") == CommandResult {
      exit_code: 2,
      stderr: "variants: market:1: no column is named sku or stok kodu\n",
    }

    expect run_command("matches seller").exit_code == 2
  })
}

test "a damaged export is read or refused, and never crashes the tool" (
  position: u16,
  byte: u8?,
  damages_seller: Bool,
) with scenarios {
  var damaged = copy (if damages_seller { seller } else { marketplace }).bytes
  at = Int(position) % damaged.size
  if byte is some(new) { damaged[at] = new } else { damaged.truncate(at) }
  with_tool(() => {
    write_file(if damages_seller { "seller" } else { "market" }, damaged)
    ran = run_command("check seller market")
    if ran.exit_code == 2 {
      expect ran.stdout == "" and ran.stderr.starts_with("variants: ")
    } else {
      expect ran.exit_code <= 1 and ran.stdout.contains("Matched ") and ran.stderr == ""
    }
  })
}
