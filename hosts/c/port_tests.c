// Runs stakeout on a pseudo-terminal, which stands in for a serial port.
#define _XOPEN_SOURCE 700
#include <fcntl.h>
#include <stdbool.h>
#include <string.h>
#include <sys/wait.h>
#include <termios.h>
#include <unistd.h>

#include "expect.h"

typedef struct { bool gave_point, was_refused; } Outcome;

// Sets up a raw port, but for these flags and VMIN, and sends a stream that has a point.
static Outcome run_on_port(tcflag_t input_flags, tcflag_t local_flags, cc_t min_bytes) {
  int receiver = posix_openpt(O_RDWR | O_NOCTTY);
  EXPECT(receiver >= 0 && grantpt(receiver) == 0 && unlockpt(receiver) == 0);
  int port = open(ptsname(receiver), O_RDWR | O_NOCTTY);
  struct termios mode;
  EXPECT(port >= 0 && tcgetattr(port, &mode) == 0);
  mode.c_iflag = input_flags;
  mode.c_lflag = local_flags;
  mode.c_cc[VMIN] = min_bytes;
  EXPECT(tcsetattr(port, TCSANOW, &mode) == 0);

  // A terminal takes the first byte, which is common in binary blocks, for the end of its input.
  char stream[2048] = "\x04";
  FILE *file = fopen("hosts/c/leap.nmea", "rb");
  EXPECT(file);
  size_t size = 1 + fread(stream + 1, 1, sizeof stream - 1, file);
  EXPECT(fclose(file) == 0 && write(receiver, stream, size) == (ssize_t)size);

  EXPECT(dup2(port, STDIN_FILENO) >= 0 && close(port) == 0);
  EXPECT(fcntl(receiver, F_SETFD, FD_CLOEXEC) == 0);
  FILE *output = popen("dist/stakeout -t 1500 -i 500 -o GST 2>&1", "r");
  EXPECT(output);

  Outcome outcome = {0};
  char line[256];
  while (!outcome.gave_point && fgets(line, sizeof line, output)) {
    outcome.gave_point = strncmp(line, "POINT", 5) == 0;
    outcome.was_refused |= strstr(line, "stty raw") != NULL;
  }
  close(receiver);
  int status = pclose(output);
  EXPECT(outcome.was_refused == (WIFEXITED(status) && WEXITSTATUS(status) == 2));
  return outcome;
}

int main(void) {
  alarm(60);
  EXPECT(run_on_port(0, 0, 1).gave_point);

  // This is how a port is set until someone changes it.
  EXPECT(run_on_port(ICRNL | IXON, ICANON | ECHO | ISIG, 1).was_refused);

  // Each of these alone would change, drop or echo a byte, or take a pause for the end.
  const tcflag_t input_flags[] = {ICRNL, INLCR, IGNCR, ISTRIP, IXON, PARMRK};
  const tcflag_t local_flags[] = {ICANON, ECHO, ISIG};
  for (size_t i = 0; i < sizeof input_flags / sizeof *input_flags; i++) {
    EXPECT(run_on_port(input_flags[i], 0, 1).was_refused);
  }
  for (size_t i = 0; i < sizeof local_flags / sizeof *local_flags; i++) {
    EXPECT(run_on_port(0, local_flags[i], 1).was_refused);
  }
  EXPECT(run_on_port(0, 0, 0).was_refused);
}
