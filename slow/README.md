# The slow scripts

Like the scripts in test/, these take the built server to its limits. Each can take over a minute on
a development build, so the gate doesn't run them. Run them by hand before you finish a change:

    stet build
    export PROGRAM=tmp/main PORT=8391 URL=http://127.0.0.1:8391
    for script in slow/*.stet; do
      export DATA=$(mktemp -d)
      stet run $script || echo "$script FAILED"
      rm -r "$DATA"
    done

Each needs an empty folder in `DATA`, and starts and stops the server itself. The helpers that they
share with test/ are in test/support/.

| Script | What it does |
|-|-|
| largest_fleet_succeeds_in_most_rings | 50,000 hosts pass a ring, with 100 rings and the longest names |
| largest_fleet_fails_in_most_rings | The same hosts fail, and halt their rollout |
| move_holds_most_rollouts | Moving one failed host holds 5,000 rollouts |
| move_halts_most_rollouts | The same move halts them, since their rings have limits |
| enrollment_changes_most_holds | Enrolling one host changes why 5,000 rollouts are held |
| fall_back_counts_most_hosts | A fall back counts nearly 50,000 hosts that had joined a passed ring |
| million_hosts_counted | A rollout comes to count a million hosts. It takes about ten minutes |
