import jacobi3 { Matrix }
import vectors { vec3 }

const counting = Matrix.from_rows([1.0, 2.0, 3.0], [4.0, 5.0, 6.0], [7.0, 8.0, 9.0])

expect counting.columns[1] == vec3(2.0, 5.0, 8.0)
expect counting.apply(vec3(1.0, 10.0, 100.0)) == vec3(321.0, 654.0, 987.0)
expect counting.transposed() == Matrix.from_rows([1.0, 4.0, 7.0], [2.0, 5.0, 8.0], [3.0, 6.0, 9.0])
expect counting.times(Matrix.identity()) == counting

test "a product applies its right side first" {
  product = counting.times(Matrix.diagonal(vec3(1.0, 10.0, -1.0)))
  expect product == Matrix.from_rows([1.0, 20.0, -3.0], [4.0, 50.0, -6.0], [7.0, 80.0, -9.0])
}
