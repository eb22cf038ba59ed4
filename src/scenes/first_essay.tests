// The example in README.md. If this has to change, so does that.
import server/scenarios { read_file }
import /src/keyboard { ctrl }
import ./machine { open_window, press, with_no_files }

with scenarios

test "the steps in README.md give the export that it shows" {
  with_no_files(() => {
    window = open_window("bread.essay")
    press(window, "Bread was dear in 1795.", "5 words")
    press(window, "{ctrl('n')}See ", "1. See")
    press(window, "{ctrl('r')}{ctrl('n')}\rRoger Wells\rWretched Faces\r\r\r", "New source")
    press(window, "Gloucester\rSutton\r1988\r", "Wells, Roger.")
    press(window, "\r12\r\r", "1. See Roger Wells, Wretched Faces (Gloucester: Sutton, 1988), 12.")
    press(window, "\rThe crowd set its own price.{ctrl('r')}\r30\r\r", "2. Ibid., 30.")
    press(window, ctrl('u'), "2. See ibid., 12.")
    window.type_text("{ctrl('e')}{ctrl('q')}")
    expect window.wait_for_exit(1s) == 0 and read_file("bread.essay.rtf") is not none
    expect read_file("bread.essay.txt") == """
      The crowd set its own price.[1]

      Bread was dear in 1795.[2]

      Notes

      1. Roger Wells, Wretched Faces (Gloucester: Sutton, 1988), 30.
      2. See ibid., 12.

      Bibliography

      Wells, Roger. Wretched Faces. Gloucester: Sutton, 1988.

      """
  })
}
