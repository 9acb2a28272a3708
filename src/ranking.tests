fn queues_with(priorities: [Int]) -> List<Queue> {
  priorities.map(priority => Queue { name: "queue", packet_rate: 1, target_us: 1, priority })
}

const queues = queues_with([0, 7, 0, 4_294_967_295, 7])

expect turns(queues) == [3, 1, 4, 0, 2]
expect turns([]).is_empty()
expect [0, 1, 3].map(start => end_of_priority(queues, turns(queues), start)) == [1, 3, 5]
expect in_list_order([30, 10, 40, 0, 20], turns(queues)) == [0, 10, 20, 30, 40]
