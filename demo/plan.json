{
  "build": "fwc-4.2.1",
  "decisions": [
    {"name": "gear_warning", "expression": "gear_up and (low or flaps)"},
    {"name": "stall_warning", "expression": "high_aoa and not on_ground"}
  ],
  "rigs": [
    {"name": "iron-bird", "setups": ["approach", "ground"], "reconfigure_seconds": 1800},
    {"name": "bench", "setups": ["approach", "cruise"], "reconfigure_seconds": 600}
  ],
  "tests": [
    {"name": "low-pass", "setup": "approach", "seconds": 120, "predicts": [
      {"decision": "gear_warning", "values": {"gear_up": true, "low": true, "flaps": false}}
    ]},
    {"name": "gear-down", "setup": "approach", "predicts": [
      {"decision": "gear_warning", "values": {"gear_up": false, "low": true, "flaps": false}}
    ]},
    {"name": "go-around", "setup": "approach", "seconds": 300, "predicts": [
      {"decision": "gear_warning", "values": {"gear_up": false, "low": true, "flaps": false}}
    ]},
    {"name": "long-final", "setup": "approach", "seconds": 900, "predicts": [
      {"decision": "gear_warning", "values": {"gear_up": false, "low": true, "flaps": false}}
    ]},
    {"name": "level", "setup": "cruise", "predicts": [
      {"decision": "gear_warning", "values": {"gear_up": true, "low": false, "flaps": false}},
      {"decision": "stall_warning", "values": {"high_aoa": false, "on_ground": false}}
    ]},
    {"name": "slow-flight", "setup": "cruise", "predicts": [
      {"decision": "gear_warning", "values": {"gear_up": true, "low": false, "flaps": true}},
      {"decision": "stall_warning", "values": {"high_aoa": true, "on_ground": false}}
    ]},
    {"name": "tailwind", "setup": "ground", "predicts": [
      {"decision": "stall_warning", "values": {"high_aoa": true, "on_ground": true}}
    ]}
  ]
}
