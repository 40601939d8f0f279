// Runs the built server for a script, on a data folder that's removed afterward.
import { execFileSync, spawn } from "node:child_process";
import { once } from "node:events";
import { mkdirSync, mkdtempSync, rmSync } from "node:fs";
import { tmpdir } from "node:os";
import { join } from "node:path";

const password = "a-long-password";

// `use` is given a function that signs someone in, and returns one that makes calls as them. The
// data begins as what's in `archive`, or else with just the admin.
export async function withServer(use, archive) {
  const folder = mkdtempSync(join(tmpdir(), "built-server-"));
  const data = join(folder, "data");
  if (archive) {
    mkdirSync(data, { mode: 0o700 });
    execFileSync("tar", ["-xzf", archive, "-C", data]);
  }
  const server = spawn(process.argv[2], {
    env: { PORT: "0", DATA: data, ADMIN_EMAIL: "admin@example.com", ADMIN_PASSWORD: password },
    stdio: ["ignore", "pipe", "ignore"],
    timeout: 120_000,
  });
  const stopped = once(server, "exit");

  try {
    const [ready] = await once(server.stdout, "data");
    const origin = `http://127.0.0.1:${`${ready}`.match(/ready (\d+)/)[1]}`;
    const caller = (cookie) => (name, body) =>
      fetch(`${origin}/_calls/${name}`, {
        method: "POST",
        headers: { "content-type": "application/json", origin, cookie },
        body: JSON.stringify(body),
      });

    await use(async (name) => {
      const email = `${name}@example.com`;
      const session = await caller("")("account/sign_in", { email, password });
      return caller(session.headers.getSetCookie().map((it) => it.split(";")[0]).join("; "));
    });
  } finally {
    server.kill();
    await stopped;
    rmSync(folder, { recursive: true });
  }
}
