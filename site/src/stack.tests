import ./helpers { sample_order, stack_of }

const coarse = [0, 2, 4, 0, 3].list()
const fine = [3, 5, 1, 3, 0, 2, 5].list()

test "a stack is sound only if both of its sieves are" {
  expect stack_of(sample_order(), [coarse, fine]).is_sound()
  for weaves in [[coarse, coarse], [fine, fine], [fine, coarse], [coarse, []], [[], fine]] {
    expect not stack_of(sample_order(), weaves).is_sound()
  }
}
