// Tests what the demo prints. Its argument names a scratch file to print to.
#include <string.h>
#include "expect.h"

#define main demo_main
#include "demo.c"
#undef main

static const char *scratch_path;

static void start_capture(void) { EXPECT(freopen(scratch_path, "w+", stdout)); }

static const char *captured(void) {
  static char text[4096];
  rewind(stdout);
  text[fread(text, 1, sizeof text - 1, stdout)] = '\0';
  return text;
}

static void test_a_blockage_is_shown_when_quiet_hours_end(void) {
  tubes_Settings settings = tubes_default_settings();
  tubes_SequencerOrBadSetup made = tubes_Sequencer_new(district_branches, district_inlets, &settings);
  EXPECT(made.kind == tubes_SequencerOrBadSetup_ok);
  EXPECT(tubes_Sequencer_suspect_blockage(&made.ok, MAIN_PIPE).kind == tubes_NothingOrUnknownBranch_ok);

  start_capture();
  EXPECT(play_morning(&made.ok) == 0);
  const char *expected = "06:55:00  held: quiet hours\n07:00:00  held: blockage suspected in main\n";
  EXPECT(strncmp(captured(), expected, strlen(expected)) == 0);
  tubes_drop_Sequencer(&made.ok);
}

int main(int argc, char **argv) {
  EXPECT(argc == 2);
  scratch_path = argv[1];
  test_a_blockage_is_shown_when_quiet_hours_end();
}
