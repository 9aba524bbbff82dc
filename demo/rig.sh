#!/bin/sh
# A driver for pretend rigs. Two tests surprise: gear-down has its flaps out, and tailwind fails.
# README.md mends that one as tailwind-2.
set -eu
verb=$1 subject=$3

if [ "$verb" = configure ]; then
  sleep 0.5
  exit 0
fi

gear() {
  printf '{"decision":"gear_warning","values":{"gear_up":%s,"low":%s,"flaps":%s},"outcome":%s}' "$@"
}

stall() {
  printf '{"decision":"stall_warning","values":{"high_aoa":%s,"on_ground":%s},"outcome":%s}' "$@"
}

passed=true
case $subject in
  low-pass)               seen=$(gear true true false true) ;;
  gear-down)              seen=$(gear false true true false) ;;
  go-around | long-final) seen=$(gear false true false false) ;;
  level)                  seen=$(gear true false false false),$(stall false false false) ;;
  slow-flight)            seen=$(gear true false true true),$(stall true false true) ;;
  tailwind)               seen=$(stall true true false) passed=false ;;
  tailwind-2)             seen=$(stall true true false) ;;
  *)                      echo "no test is named $subject" >&2; exit 1 ;;
esac

sleep 0.1
printf '{"test":"%s","build":"fwc-4.2.1","passed":%s,"evaluations":[%s]}\n' \
  "$subject" "$passed" "$seen"
