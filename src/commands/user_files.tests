// Files of the user's that are in a store's folder.
import server/scenarios { CommandResult, run_command }
import ../samples { damage_copy }
import ./scenes { correct_creek, edit_file, printed, with_creek }

test "mending the journal leaves my own catalog alone, even if it's a folder" with scenarios {
  mine = each("s/catalog", "s/catalog/deeds")
  with_creek(() => {
    scenarios.write_file(mine, "our deeds\n")
    edit_file("s/journal", (edit journal) => damage_copy(edit journal, 0))
    correct_creek()
    expect run_command("list s") == printed("creek: 10 points, revision 2\n")
    expect scenarios.read_file(mine) == "our deeds\n"
  })
}

test "a survey named catalog in the store's folder is still there to be imported" with scenarios {
  with_creek(() => {
    scenarios.write_file("s/catalog", "0 0\n5 5 corner\n9 0\n")
    expect run_command("replace s creek - --first 3 --last 3", input: "20 1\n") == CommandResult {}
    expect run_command("import s fence s/catalog") == CommandResult {}
    expect run_command("list s")
      == printed("creek: 9 points, revision 2\nfence: 3 points, revision 1\n")
  })
}
